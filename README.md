# Open Tickets Keep Their Clocks

Moves open service tickets to a new desk so that their deadlines survive. SPEC.md has the brief, and
NOTES.md has the rules.
