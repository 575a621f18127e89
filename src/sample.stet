// One response's readings, with repeated tiles gathered under their blend.
import math
import ./blend { Blend, Range }
import ./study { Response, Study, Tile }
import ./term { is_rising }

pub type Places = Int where 0 <= it <= 6

pub type Sample { pub readonly ingredient_count: Size, pub readonly groups: Map<Blend, List<F64>> }
  claim every blend, readings in @groups {
    blend.shares.size == @ingredient_count and readings.size > 0
  }

// The readings of one blend's tiles, in the order of the file.
pub spec fn readings_of(tiles: [Tile], response: Response, blend: Blend) -> [F64] {
  tiles
    .filter(tile => tile.blend == blend and tile.reading(response) is not none)
    .map(tile => tile.reading(response) else 0.0)
}

pub fn Sample.new(study: Study, response: Response) -> Sample {
  require every tile in study.tiles { tile.blend.shares.size == study.ingredients.size }
  claim result.ingredient_count == study.ingredients.size

  // Each blend that has a reading is there, just once, and no other is.
  claim every tile in study.tiles {
    if tile.reading(response) is not none { result.groups.has(tile.blend) }
  }

  claim every blend, _ in result.groups {
    any tile in study.tiles { tile.blend == blend and tile.reading(response) is not none }
  }

  // It holds all of its own tiles' readings, and no others.
  claim every blend, readings in result.groups {
    identical(readings[..], readings_of(study.tiles, response, blend))
  }

  claim if result.tile_count() returns count {
    count == study.tiles.count(tile => tile.reading(response) is not none)
  }

  claim every blend: Blend {
    result.is_untested(blend) == study.is_untested(response, blend)
  }

  claim every blend: Blend {
    result.changes_fixed(blend) == study.changes_fixed(response, blend)
  }

  var groups = Map<Blend, List<F64>>()
  for at, tile in study.tiles {
    invariant groups.values().sum(readings => readings.size)
      == study.tiles[..at].count(done => done.reading(response) is not none)

    if tile.reading(response) is some(reading) {
      groups.get_or_insert(tile.blend, []).push(reading)
    }
  }

  Sample { ingredient_count: study.ingredients.size, groups }
}

pub spec fn Sample.is_untested(self, blend: Blend) -> Bool {
  any at, share in blend.shares {
    (every fired, _ in @groups { fired.share(at) < share })
      or (every fired, _ in @groups { fired.share(at) > share })
  }
}

pub spec fn Sample.is_fixed(self, ingredient: Int) -> Bool {
  every one, _ in @groups {
    every other, _ in @groups { one.share(ingredient) == other.share(ingredient) }
  }
}

pub spec fn Sample.changes_fixed(self, blend: Blend) -> Bool {
  any at, share in blend.shares {
    @is_fixed(at) and every fired, _ in @groups { fired.share(at) != share }
  }
}

// Returns the ingredients that aren't fixed.
pub fn Sample.varying(self) -> List<Size> {
  claim is_rising(result) and every at in result { at < @ingredient_count }
  claim every at in 0..@ingredient_count { result.has(at) == not @is_fixed(at) }

  blends = @groups.keys()
  var varying = List<Size>()
  for at in 0..@ingredient_count {
    if blends.any(blend => blend.shares[at] != blends[0].shares[at]) { varying.push(at) }
  }

  varying
}

pub fn Sample.blend_count(self) -> Size { @groups.size }

pub fn Sample.tile_count(self) -> Size {
  claim result == @groups.values().sum(readings => readings.size)

  @groups.map((_, readings) => readings.size).sum()
}

pub fn mean(readings: [F64]) -> F64 { math.sum(readings) / F64(readings.size) }

fn squares_about_mean(readings: [F64]) -> F64 {
  center = mean(readings)
  math.sum_of(readings, reading => (reading - center).powi(2))
}

// The sum of squares among repeated tiles, which is called pure error.
pub fn Sample.scatter_squares(self) -> F64 {
  math.sum(@groups.map((_, readings) => squares_about_mean(readings)))
}

pub fn Sample.total_squares(self) -> F64 { squares_about_mean(@readings()) }

fn Sample.readings(self) -> List<F64> { @groups.values().flat_map(readings => readings) }

// Returns how many decimals the readings were taken to, counting no more than 6.
pub fn Sample.places(self) -> Places {
  readings = @readings()
  for places in 0..6 {
    if readings.all(reading => reading.round_to(places) == reading) { return places }
  }

  6
}

// The variance that rounding to the last digit adds to a reading. No estimate of noise is allowed
// below it, or tiles that happened to read alike would make any difference look certain.
pub fn Sample.rounding_variance(self) -> F64 { 0.01.powi(@places()) / 12 }

// Returns the range of one ingredient among the blends, of which there has to be at least one.
pub fn Sample.tested_range(self, ingredient: Size) -> Range {
  require @groups.size > 0
  claim every blend, _ in @groups { result.has(blend.shares[ingredient]) }
  claim any blend, _ in @groups { blend.shares[ingredient] == result.low }
  claim any blend, _ in @groups { blend.shares[ingredient] == result.high }

  shares = @groups.keys().map(blend => blend.shares[ingredient])
  Range {
    low: shares.min() else panic("there's a blend"),
    high: shares.max() else panic("there's a blend"),
  }
}
