# Glaze Blend Test Model

`glaze` fits mixture models to fired test tiles. SPEC.md says what it's for.
