# brush

A package that turns stylus samples into painted strokes. SPEC.md describes it.
