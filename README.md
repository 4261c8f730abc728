# Live draft

A TCP server that keeps a working group's proposals attached to its changing draft. SPEC.md says what it's for.
