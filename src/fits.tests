// What a user may take from a model that has no caution.
import math
import random
import ./blend { Share }
import ./examples { IngredientCount, blend_from, fired, plain_squares, random_blend }
import ./fit_report
import ./study { Tile }
import ./term { all_terms }

// Lists the blends that have equal parts of some ingredients, as a textbook's designs do.
fn centroids(count: IngredientCount) -> List<Blend> {
  List.filled_by((1 << count) - 1, index => {
    parts = List.filled_by(count, at => ((index + 1) >> at) & 1)
    var shares = parts.map(part => Share(part * 1_000_000 / parts.sum()))
    shares[parts.find(1) else panic("it has an ingredient")] += 1_000_000 - shares.sum()
    blend_from(shares)
  })
}

// Fires each pure ingredient and some of the other centroids, twice, with one strong blending term.
fn random_study(edit rng: random.Rng, count: IngredientCount) -> Study {
  chances = [1.0, 0.7 + 0.3 * rng.float(), 0.3 * rng.float(), 0.5, 0.5]
  blends = centroids(count)
    .filter(blend => rng.chance(chances[blend.shares.count(share => share > 0) - 1]))
  terms = all_terms(List.filled_by(count, at => at))
  term = terms[rng.below(terms.size)]
  fired(edit rng, blends + blends, x => 40 * x[0] + 2000 * term.product(x))
}

fn gloss_fit(study: Study) -> Fit {
  Fit { response: :gloss, model: Model(Sample(study, :gloss)) }
}

fn mirrored(blend: Blend) -> Blend { blend_from(blend.shares.reversed()) }

test "without a caution, no prediction depends on the order of the columns" {
  count = each(3, 4, 5)
  var rng = random.new(7), trusted = 0
  for _ in 0..300 {
    study = random_study(edit rng, count)
    fit = gloss_fit(study)
    if not cautions(fit).is_empty() { continue }

    tiles = study.tiles.map(tile => Tile { ..tile, blend: mirrored(tile.blend) })
    other = gloss_fit(Study { ..study, tiles })
    for blend in centroids(count) {
      expect other.model.predict(mirrored(blend)).value
        .is_near(fit.model.predict(blend).value, 1e-6)
    }

    trusted += 1
  }

  expect trusted > 50
}

// If a pair read like some mix of the others at every tile, the two could cancel there unseen.
test "without a caution, no blending of pairs can hide from the tiles" {
  count = each(3, 4, 5)
  terms = all_terms(List.filled_by(count, at => at)).filter(term => term.degree() <= 2)
  var rng = random.new(8), trusted = 0
  for _ in 0..300 {
    var study = random_study(edit rng, count)
    if not cautions(gloss_fit(study)).is_empty() { continue }

    for at in count..terms.size {
      for edit tile in study.tiles { tile.gloss = terms[at].product(tile.blend.fractions()) }
      expect plain_squares(study, terms[..at]) > 1e-9
    }

    trusted += 1
  }

  expect trusted > 50
}

// Returns whether fit's report says that the fit is poor, and whether a caution does.
fn is_called_poor(study: Study) -> (Bool, Bool) {
  (fit_report.report(study).contains("POOR FIT"), cautions(gloss_fit(study)).contains("misses its"))
}

test "a plane that's only been rounded is never a poor fit, and one with a bump is" {
  places = each(0, 1, 3)
  var rng = random.new(11)
  for _ in 0..200 {
    plane = List.filled_by(3, _ => 8 + 5 * rng.float())
    blends = centroids(3) + List.filled_by(6, _ => random_blend(edit rng, 3))
    repeats = 2 + rng.below(5)
    var study = fired(edit rng, blends.flat_map(blend => List.filled(repeats, blend)), _ => 0)
    for edit tile in study.tiles {
      tile.gloss = math.dot(plane, tile.blend.fractions()).round_to(places)
    }

    expect is_called_poor(study) == (false, false)

    // This is almost pure a, so no term can follow it.
    bump = Tile {
      blend: blend_from([999_999, 1, 0]),
      gloss: (plane[0] + 6 * 0.1.powi(places)).round_to(places),
      shrinkage: none,
    }

    study.tiles += List.filled(repeats, bump)
    expect is_called_poor(study) == (true, true)
  }
}
