# Notes

## Open questions
- The spec doesn't say whether an operation can fail. Here it can, since "delete line 9" makes no sense in a file of three lines, and a wrong rule can produce such an operation.
- The spec leaves checkpoints, redo and trimming open. There's trimming, redo is recording what a withdrawal returned, and there are no checkpoints.

## Rules that must always hold
1. What I see is what I'd get by replaying my history from the start.
2. The actions that I keep have the same ids and order as before, and no id is ever given out twice.
3. If I'm refused, nothing has changed.
4. Nothing is withdrawn but the action that I chose and, if I asked for that, the dependents that I'd have been shown.
5. Every later action that blocks mine, directly or through another, is named, and no other is.
6. If my rule's swaps preserve each pair's effect, the work that I keep still means what it did.
7. Withdrawing an action that has no dependents costs one swap for each later action, and one replay.
8. A withdrawal leaves my start and my earlier actions as they were, and `get` gives me the operation of the action that I asked for.
9. `check_swaps` only passes if none of my examples shows a bad swap.

## Other rules
- Ids count from 1 in each history, and an operation that's refused doesn't use one up. An id from another history isn't noticed, and names whichever action has that number here.
- Dependents and withdrawn actions are listed oldest first.
- `check_swaps` compares states with `==`, also pairs each operation with itself, and skips a pair that doesn't apply from a state.
