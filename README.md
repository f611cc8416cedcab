# The Pushcart Round

A game about door-to-door waste collection, as an HTTP service. SPEC.md describes it.
