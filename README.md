# Listening in Pairs

Leak listeners that pair off with their neighbors through lock files. SPEC.md has the brief.
