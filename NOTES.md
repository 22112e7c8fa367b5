# Notes

## Open questions about the spec
- **How wide is "could block or redirect"?** It's judged from the plans as they were handed in. A
  distraction that a swap of signs could send to you counts as one that could block you, even if
  that swap then fails. So a circle can fail although one of its links wouldn't have come about.
- **Is watching a dependence?** Not here, since it neither blocks nor redirects. Findings are read
  off once every action is settled, so two players who follow each other both succeed.
- **What do two swaps of the same sign do?** Each could redirect the other, so they are a circle.
- **Does the host play?** Yes, as one of the six to twelve, and knows no more than the others.

## Rules that must always hold
1. My action is settled only after everything that could block or redirect it.
2. Actions that depend on each other in a circle all fail together, and no other action is called
   part of a circle.
3. I get exactly one report each morning, and it doesn't matter who typed first.
4. Nobody learns my role, my plan or my findings early, except as the game's rules say.
5. A pony never gets out of a stall that is really being guarded, or that nobody unlatched.
6. Nobody is sent home without more votes than every other choice, and players who are out have no
   say.
7. When the match ends, every night is explained, as it really happened.
