# Notes

## Open questions
- The spec doesn't say whether an operation can fail. Here it can, since "delete line 9" makes no sense in a file of three lines, and a wrong rule can produce such an operation.
- The spec leaves checkpoints, redo and trimming open. There's trimming, redo is recording what a withdrawal returned, and there are no checkpoints.
- Is preserving each pair's combined effect enough? The spec says so, but a rule that exchanges the fields of `Swapped` does that, and withdraws the wrong action's effect. The README warns of it. To catch it, `check_swaps` would need a third function from the user, which says whether an adjusted operation is still the same one.
- How should `check_swaps` compare states? It uses `==`, so it reports a good swap if the state holds a NaN, misses a change in a Map's or a Set's order, and can't take a state that has no `==`. It could take a comparison from the user instead.
- Should an id from another history, or from a copy that has gone its own way, be refused? Here it names whichever action has that number. To refuse it, each history would need a tag from its user.
- Should a refused `record` be cheap? Here it replays the history, about 1 ms for a million small actions, in case `apply` failed halfway. The alternatives are to copy the state on every `record`, or to trust `apply` to change nothing when it fails.

## Rules that must always hold
1. What I see is what I'd get by replaying my history from the start.
2. The actions that I keep have the same ids and order as before, and no id is ever given out twice.
3. If I'm refused, nothing has changed.
4. Nothing is withdrawn but the action that I chose and, if I asked for that, the dependents that I'd have been shown.
5. Every later action that blocks mine, directly or through another, is named, and no other is.
6. If my rule's swaps preserve each pair's effect, the work that I keep still means what it did: running what was withdrawn after it gives the state that I had.
7. Withdrawing an action that has no dependents costs one swap for each later action, and one replay.
8. A withdrawal leaves my start and my earlier actions as they were, and `get` gives me the operation of the action that I asked for.
9. `check_swaps` only passes if none of my examples shows a bad swap.

## Other rules
- Ids count from 1 in each history, and an operation that's refused doesn't use one up.
- Dependents and withdrawn actions are listed oldest first.
- `check_swaps` also pairs each operation with itself, and skips a pair that doesn't apply from a state.
