# Book covers without placeholders

An HTTP store of book covers for a group of libraries. SPEC.md describes it.
