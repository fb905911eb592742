# Notes

## Rules that must always hold
1. What I see is what I'd get by replaying my history from the start.
2. The actions that I keep have the same ids and order as before, and no id is ever given out twice.
3. If I'm refused, nothing has changed, including what I can restore. So a list that's refused records none of its operations, even those before the one that doesn't apply.
4. Nothing is withdrawn but the actions that I chose and, if I asked for that, the dependents that I'd have been shown.
5. Every later action that blocks mine, directly or through another, is named, and no other is.
6. If my rule's swaps preserve each pair's effect, the work that I keep still means what it did: running what was withdrawn after it gives the state that I had.
7. Withdrawing an action that has no dependents costs one swap for each later action, and one replay.
8. A withdrawal leaves my start and my earlier actions as they were, and `get` gives me the operation of the action that I asked for.
9. `check_swaps` only passes if, by `==`, every swap among my examples keeps the pair's effect.
10. `check_swaps_strictly` only passes if, by my two functions, every swap among my examples keeps the pair's effect and leaves each action itself.
11. When `check_swaps_strictly` fails, it shows one of my examples that really is bad, for the reason that it gives.
12. After a restore, my history has gained exactly the actions that I asked for, with their own ids, in order.
13. If both my rules preserve effects, restoring a whole withdrawal straight away, when it succeeds, gives the state that I had. After new work, it gives that state with the new work applied, as merged.
14. A conflict never refuses or alters my new work. It only loses the conflicting action and the restorable ones that depend on it.
15. Remembering adds no call of my functions to a withdrawal, and one merge for each restorable action to a record without conflicts. Restoring one action that needs no other costs one replay, and at most one swap for each other restorable action and each later action.
16. A history without a merge rule never has anything to restore.
17. `check_merges` only passes if, by my two functions, every merge among my examples applies in both orders, ends in the same state and leaves each action itself. When it fails, it shows one of my examples that really is bad, for the reason that it gives.
18. A list that's accepted leaves my history, and what I can restore, exactly as recording its operations one at a time would, and returns the same ids.
19. Recording a list makes no more calls of my functions than those separate records would. If it's accepted, it neither replays the history nor copies the state.
20. `check_swapping_back` passes only if every swap and merge among my examples swaps back exactly, and fails only with one that doesn't.
21. Where withdrawing each of some actions alone, newest first, would succeed, withdrawing them together leaves exactly the same history and restorable actions. It takes one replay, and no more swaps than those single withdrawals.
22. Of the actions that I withdraw together, all go or none does. I'm refused for the first of these that holds: an id isn't in the history, other actions depend on them, or what stays doesn't replay.
23. In the drawing demo, two strokes never change order, whatever I withdraw or restore. An edit depends on, or conflicts with, only edits of its own stroke.

## Other rules
- Ids count from 1 in each history, and an operation or a list that's refused doesn't use any up.
- Dependents and withdrawn actions are listed oldest first.
- All four checks also pair each operation with itself, and don't ask the rule about a pair that doesn't apply from a state.
- `check_swaps` and `check_swaps_strictly` go through the states in order, for each of those the earlier operations, and for each of those the later ones. They stop at the first bad swap.
- Actions that are restored together go back to their places one at a time, in the order in which they stood as restorable. If several would be stuck, the refusal names the first.
