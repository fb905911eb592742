# Notes

## Open questions
- The spec doesn't say whether an operation can fail. Here it can, since "delete line 9" makes no sense in a file of three lines, and a wrong rule can produce such an operation.

## Rules that must always hold
1. What I see is what I'd get by replaying my history from the start.
2. The actions that I keep have the same ids and order as before, and no id is ever given out twice.
3. If I'm refused, nothing has changed.
4. Nothing is withdrawn but the action that I chose and, if I asked for that, the dependents that I'd have been shown.
5. Every later action that blocks mine, directly or through another, is named, and no other is.
6. If my rule's swaps preserve each pair's effect, the work that I keep still means what it did.
7. Withdrawing an action costs one swap for each later action, and one replay.
