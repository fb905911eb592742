# Notes

## Rules that must always hold
1. What I see is what I'd get by replaying my history from the start.
2. The actions that I keep have the same ids and order as before, no id is ever given out twice, and `get` gives me the operation of the action that I asked for.
3. If I'm refused, nothing has changed, including what I can restore. So of the operations that I record together, or the actions that I withdraw together, it's all or none. A withdrawal is refused for the first of these that holds: an id isn't in the history, other actions depend on mine and I didn't ask for those to go, or what stays doesn't replay.
4. Nothing is withdrawn but the actions that I chose and, if I asked for that, the dependents that I'd have been shown. A withdrawal never alters my start or my earlier actions.
5. Every later action that blocks mine, directly or through another, is named, and no other is.
6. If my rule's swaps preserve each pair's effect, the work that I keep still means what it did: running what was withdrawn after it gives the state that I had.
7. After a restore, my history has gained exactly the actions that I asked for, with their own ids, in order.
8. If both my rules preserve effects, restoring a whole withdrawal straight away, when it succeeds, gives the state that I had. After new work, it gives that state with the new work applied, as merged.
9. A conflict never refuses or alters my new work. It only loses the conflicting action and the restorable ones that depend on it.
10. A history without a merge rule never has anything to restore.
11. One call leaves my history, and what I can restore, exactly as separate calls would. A list that's accepted is like recording its operations in turn, and returns the same ids. Withdrawing actions together is like withdrawing each alone, newest first, wherever that would succeed.
12. A check passes only if every swap or merge that it tries among my examples is good, by my comparisons. When it fails, it shows one of my examples that really is bad, for the reason that it gives. To be good:
    - in `check_swaps`, a swap keeps its pair's effect, by `==`
    - in `check_swaps_strictly`, a swap keeps its pair's effect and leaves each action itself
    - in `check_merges`, a merge applies in both orders, ends in the same state and leaves each action itself
    - in `check_swapping_back`, a swap or a merge swaps back exactly
13. My functions are called no more than this:
    - Withdrawing an action that has no dependents costs one swap for each later action, and one replay. Withdrawing several together costs one replay, and no more swaps than the single withdrawals of rule 11. Remembering adds no call to either.
    - A record without conflicts costs one merge for each restorable action. A list costs no more calls than its separate records would, and if it's accepted, it neither replays the history nor copies the state.
    - Restoring one action that needs no other costs one replay, and at most one swap for each other restorable action and each later action.
14. In the drawing demo, two strokes never change order, whatever I withdraw or restore. An edit depends on, or conflicts with, only edits of its own stroke.

## Other rules
- Actions that are restored together go back to their places one at a time, in the order in which they stood as restorable. If several would be stuck, the refusal names the first.
