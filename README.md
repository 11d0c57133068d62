# Department Call Lists

An HTTP service, on Postgres, for a film shoot's staggered calls. SPEC.md says what it's for.
