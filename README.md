# Pantry allotment service

An HTTP service on Postgres, through which a food bank shares donations with partner pantries.
SPEC.md has the brief, and NOTES.md has the rules.
