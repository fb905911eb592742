# Reviews

## 2027-01-06, after "Record a list of operations in one call"
**No bug found.** Four known gaps could hurt a user, and are listed below for the owner.

### What I tried
All of it was from a separate project that added the package, apart from the demos and the slips.
- The README's examples, and both demos.
- 20,000 random drawing sessions of 60 steps, which mixed lists, refused lists, withdrawals, restores of any subset in any order, and trims. Each step was compared with a model that names strokes and makes no swaps, and with a twin history that recorded one operation at a time. They always agreed on ids, dependents, needs, colors and what's restorable. For the order of strokes, see gap 1.
- Optional states and operations, NaN, a history as another history's state, an `apply` that fails halfway, a history's own operations fed back to it, repeated and extreme ids, and `trim(0)`.
- A configuration of a million keys. Importing it as one list took 0.2 s, and 100,000 short lists after that took 40 ms.
- Six slips, planted in a copy: in `record`, `record_all`, `dependents`, `trim`, `forget_restorable` and `check_swaps_strictly`. The prover called a claim false for each.

### Gaps for the owner to decide
1. **Undo and redo can change which stroke is in front,** though both of the drawing's rules are proved sound. The README warns of a stroke that comes back beside an erased neighbor, but it's wider than that. Both of these start from an empty drawing, and list it from the back:
   - Draw a hill at 0 (1) and a house at 1 (2). Withdraw 2, erase at 0 (3), withdraw 3, and restore 2. The history is actions 1 and 2 again, so a user expects hill, house. It gives **house, hill**, though nothing was erased at the time of the restore.
   - Draw a hill at 0 (1) and erase it (2). Withdraw 2, and draw a house at 1 (3), which gives hill, house. Restore 2 and withdraw it again. It gives **house, hill**, though neither stroke was ever withdrawn.

   In the random sessions this took both a restore and an erase of one of the two strokes. None of the three checks asks whether a swap back gives the pair that it started from. Should one, or should the demo's rule keep the order?
2. **Each refusal by `apply` replays the whole history.** In the configuration of a million keys, 100 refused records of "raise a missing key" took 14 s, and one refused list took 0.13 s. So an import that skips 1,000 bad lines would take over two minutes. Is that acceptable?
3. **Restoring several actions, and conflicts, are quadratic.** Define a key, raise it 20,000 times, withdraw all that (3.7 s), and record a list of 20,000 other keys (0.8 s). Restoring it all then takes 8.9 s. Restoring just the definition and defining the key again takes 8.2 s, for 20,000 conflicts. Twice the size takes about four times as long. The README's "a million at once in about 90 ms" had just one later action to pass.
4. **An id from a copy of a history silently names another action.** Copy a history, record "define x" in the copy and "define y" in the original, and withdraw the copy's id from the original. It withdraws "define y". The README warns of it. Should it be refused?

The README's other gap in the demos does no harm. Two raises that only overflow together make the restore fail with `:replay_failed`, and the action stays restorable.

## 2027-01-06, a second look at the same code
**No bug found.** Four more gaps are listed below for the owner, numbered on from those above.

### What I tried
All of it was from separate projects that added the package.
- A text editor with range edits, whose `apply` can fail halfway. I ran 9,000 random sessions of 80 steps, a third each with careful rules, with a merge rule that allows more than `commute` does, and with wrong, lopsided rules. They reached every kind of refusal. Each answer, message, operation and state matched a Python model of the tickets' rules.
- The same sessions, built as JavaScript and as WebAssembly. Both printed exactly what the native build did.
- States that hold `Frozen` values, an `IdMap`, a `Deque` and a random generator, a `shared` type, and nested operations. No edit leaked into `start`, a copy of the history or the caller's own value. `check_swaps_strictly` and `check_merges` work on such a state too, and return 0 for no examples.
- Misuse. The compiler refuses a write to `state`, to `actions` or through `get`, and an `apply` that uses a port.
- The README's advice to prove a claim on your own types. Both demos' proofs pass with the package as a dependency. A caller's `stet release` passes too.
- A million rounds of recording, withdrawing and restoring, with refusals and trims. The peak memory was no higher than for 20,000.

### Gaps for the owner to decide
5. **An action can be listed as restorable, yet stay stuck, though both rules pass their checks.** Take a text editor whose `commute` declines edits that touch, and whose `merge` declines only edits that overlap. They pass `check_swaps_strictly` and `check_merges`, with 1,668 swaps and 2,925 merges. From "ab", change a to A (1), withdraw it, and change b to B (2). Restoring 1 is `:stuck(1, 2)`. Withdrawing 2 doesn't help, though the history is then empty: restoring 1 `:needs` 2, and restoring both is `:stuck(1, 2)` again. The only way back that I found was to restore 2 and then `trim(0)`, which gives up all undo. The README warns of `:stuck`, but no check looks for it. Should one ask whether `commute` can swap back each pair that was merged or swapped?
6. **The README says "Declining is always safe, and only makes more dependents", which misleads once there's a merge rule.** Both results below are what the ticket on restoring asks for, and the README's section on restoring explains them. Should that sentence point there? From "a b", change a to A (1) and b to B (2):
   - If `commute` declines whenever the later edit is nearer the start, withdrawing 1 works, and restoring it straight away is `:stuck(1, 2)`.
   - Withdraw 2 and then 1, and change a to Z. If `commute` declines everything, 2 is **forgotten for good,** though it doesn't conflict. If it swaps the two, 2 stays restorable.
7. **Undoing a whole list is quadratic.** Import a configuration of 100,000 keys as one list, and withdraw its ids, newest first. That takes **226 s,** where restoring them all in one call takes 34 ms. With 10,000 keys it takes 1.7 s. Each withdrawal pays the replay that SPEC.md allows, but undoing a paste is a likely next step after `record_all`. Should there be a call that withdraws several actions with one replay?
8. **`trim` takes time for each action that it keeps,** even if it drops just one, and the README's costs don't say so. An editor that limits its undo by trimming after each record pays that every time. 10,000 such records took 9 ms when keeping 1,000 actions, 2.3 s when keeping 100,000, and 24 s when keeping a million. Trimming after every 1,000th record brought the last down to 28 ms. Should the README advise that, or should `trim` be cheaper?

## The owner's decisions on gaps 1 to 8
The ticket "Undo and redo reorder my strokes, get stuck, and take minutes" settled them all. Gap 1 is mended, gap 5 has `check_swapping_back`, and gap 7 has `withdraw_all`. The behavior behind the others stays, and the README gives their limits.
