# Crew Rules to Lookup

Compiles offshore work and rest rules into a minimal table of the duties that a crew member may take
next. SPEC.md describes it.
