# Reviews

## 2027-01-06, after "Record a list of operations in one call"
**No bug found.** Four known gaps could hurt a user, and are listed below for the owner.

### What I tried
All of it was from a separate project that added the package, apart from the demos and the slips.
- The README's examples, and both demos.
- 20,000 random drawing sessions of 60 steps, which mixed lists, refused lists, withdrawals, restores of any subset in any order, and trims. Each step was compared with a model that names strokes and makes no swaps, and with a twin history that recorded one operation at a time. They always agreed on ids, dependents, needs, colors and what's restorable. For the order of strokes, see gap 1.
- Optional states and operations, NaN, a history as another history's state, an `apply` that fails halfway, a history's own operations fed back to it, repeated and extreme ids, and `trim(0)`.
- A configuration of a million keys. Importing it as one list took 0.2 s, and 100,000 short lists after that took 40 ms.
- Six slips, planted in a copy: in `record`, `record_all`, `dependents`, `trim`, `forget_restorable` and `check_swaps_strictly`. The prover called a claim false for each.

### Gaps for the owner to decide
1. **Undo and redo can change which stroke is in front,** though both of the drawing's rules are proved sound. The README warns of a stroke that comes back beside an erased neighbor, but it's wider than that. Both of these start from an empty drawing, and list it from the back:
   - Draw a hill at 0 (1) and a house at 1 (2). Withdraw 2, erase at 0 (3), withdraw 3, and restore 2. The history is actions 1 and 2 again, so a user expects hill, house. It gives **house, hill**, though nothing was erased at the time of the restore.
   - Draw a hill at 0 (1) and erase it (2). Withdraw 2, and draw a house at 1 (3), which gives hill, house. Restore 2 and withdraw it again. It gives **house, hill**, though neither stroke was ever withdrawn.

   In the random sessions this took both a restore and an erase of one of the two strokes. None of the three checks asks whether a swap back gives the pair that it started from. Should one, or should the demo's rule keep the order?
2. **Each refusal by `apply` replays the whole history.** In the configuration of a million keys, 100 refused records of "raise a missing key" took 14 s, and one refused list took 0.13 s. So an import that skips 1,000 bad lines would take over two minutes. Is that acceptable?
3. **Restoring several actions, and conflicts, are quadratic.** Define a key, raise it 20,000 times, withdraw all that (3.7 s), and record a list of 20,000 other keys (0.8 s). Restoring it all then takes 8.9 s. Restoring just the definition and defining the key again takes 8.2 s, for 20,000 conflicts. Twice the size takes about four times as long. The README's "a million at once in about 90 ms" had just one later action to pass.
4. **An id from a copy of a history silently names another action.** Copy a history, record "define x" in the copy and "define y" in the original, and withdraw the copy's id from the original. It withdraws "define y". The README warns of it. Should it be refused?

The README's other gap in the demos does no harm. Two raises that only overflow together make the restore fail with `:replay_failed`, and the action stays restorable.
