# Forever Upward

A shedding card game with no highest play, served over TCP. SPEC.md has the brief.
