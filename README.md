# readonce
Stable views of a request in memory that its sender can still change. SPEC.md says what it's for.
