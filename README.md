# unpick
Sometimes the action to undo happened long ago, and the work since should stay. A drawing editor may have to remove one old stroke, or a configuration manager one bad change. This package keeps a history of your own operations on your own state. It withdraws any past action and keeps the later ones, or tells you which later actions depend on it. It can also restore what was withdrawn, even after more work.

## Recording and withdrawing
To use it in a Stet project, run `stet add path/to/this/folder local/unpick`.

You write two named functions. `apply` carries out an operation, and `commute` swaps two neighboring operations or declines. A history withdraws an action by swapping it to the end, dropping it, and replaying the rest. Save this example as src/main.stet, and run it with `stet run`.

```stet
import local/unpick { History, Swapped }

type Config = Map<Text, Int>
data Setting { key: Text, value: Int }

fn apply(edit config: Config, setting: Setting) { config[setting.key] = setting.value }

// Settings of different keys can be made in either order.
fn commute(earlier: Setting, later: Setting) -> Swapped<Setting>? {
  if earlier.key != later.key { Swapped { earlier, later } } else { none }
}

fn main() {
  var history = History<Config, Setting>.new(Map(), apply, commute)
  history.record(Setting { key: "workers", value: 4 })
  mistake = history.record(Setting { key: "workers", value: 900 })
  history.record(Setting { key: "port", value: 80 })

  history.withdraw(mistake)
  Console.print("{history.state}")  // Map { "workers": 4, "port": 80 }
}
```

You can read a history's `state`, `actions` and `start` directly, and it has these calls.

| Call | What it does |
|-|-|
| `record(operation)` | It applies the operation, and returns the new action's `ActionId`. |
| `record_all(operations)` | It records each in turn as an action of its own, repeats included, and returns their ids. |
| `get(id)` | It returns the action's operation as it now stands, or none. |
| `dependents(id)` | It names the later actions that block this one, directly or through one another. |
| `withdraw(id)` | It withdraws one action, and returns its operation. |
| `withdraw_with_dependents(id)` | It withdraws the action and its dependents, and returns them. |
| `withdraw_all(ids)` | It withdraws several actions with one replay, and returns them. Use it to undo a list. |
| `trim(keep)` | It makes all but the newest `keep` actions part of `start`, for good. |

Lists of ids and actions come back oldest first. A call that takes ids accepts them in any order and counts repeats once, and an empty list changes nothing. Each history counts its ids from 1, and a copy counts on by itself, so **use an id only with the history that gave it out.**

There are two larger examples, which you can run as in `stet run demo/main.stet`. [demo/config.stet](demo/config.stet) is a configuration manager that also raises values. [demo/main.stet](demo/main.stet) is a drawing editor whose rules adjust positions. An erased stroke keeps its place there, out of sight, so positions count it, and it can't be painted or erased again. **Erased strokes stay in the drawing for good, even after a trim.**

### Refusals
A call that's refused changes nothing, even if `apply` failed halfway. No part of a list is recorded, withdrawn or restored, no id is used up, and nothing restorable is adjusted or lost.

Your `apply` may fail with `Inapplicable`, and then so does `record`. `record_all` stops at the first operation that doesn't apply, and fails with a `ListRefusal`. Its `place` counts from 0, and its `problem` is what `apply` failed with. To keep the operations before that one, record `operations[..refusal.place]`.

A withdrawal fails with a `Refusal`, which is the first of these that holds:
- `:unknown(id)` names the first of your ids that was never in this history, or has been withdrawn or trimmed. `dependents` fails in this way too.
- `:blocked(dependents)` names the other actions that depend on what you gave to `withdraw` or `withdraw_all`.
- `:replay_failed(id, problem)` names the first action that would stay but no longer applies, with the reason that `apply` gave. It means that your rule allowed a wrong swap.

### Writing a commutation rule
`commute(earlier, later)` returns none if `later` needs `earlier`. Otherwise it returns `Swapped { earlier, later }`, with each adjusted so that running `later` and then `earlier` does what the original pair did.

**Each field keeps the name of the operation that it came from.** If you exchange the fields, the pair's effect is the same, but the wrong action's effect is withdrawn. A history can't notice a wrong swap whose operations still apply, so [check your rule](#checking-your-rules).

## Restoring
A history from `History.new` remembers nothing that it withdraws. You can still redo a withdrawal by recording what it returned, before you change anything else. Those operations have been adjusted to run last, and get new ids.

A history from `History.remembering` takes a merge rule too, and keeps each action that's withdrawn. You can add this to the example above.

```stet
fn merge(withdrawn: Setting, new: Setting) -> unpick.Merged<Setting>? {
  if withdrawn.key != new.key { unpick.Merged { withdrawn, new } } else { none }
}

test "a withdrawn setting is restored after more work" {
  var history = History<Config, Setting>.remembering(Map(), apply, commute, merge)
  workers = history.record(Setting { key: "workers", value: 4 })
  history.withdraw(workers)
  history.record(Setting { key: "port", value: 80 })

  history.restore([workers])
  expect history.state == Map.of_pairs([("workers", 4), ("port", 80)])
}
```

`restorable()` lists the ids that are remembered, and `forget_restorable()` forgets them for good. Those actions stand as a sequence that would run after the present state, with the latest withdrawal's first. `get`, `dependents` and the withdrawals treat them as absent, and `trim` leaves them restorable. Recording what a withdrawal returned is just new work, which can leave the original restorable as well, so use `restore` to redo.

New work is merged with each restorable action in turn, and the history gets it as you gave it. A conflict never refuses it. Instead **the conflicting action is forgotten for good,** along with the restorable actions that depend on it by `commute`.

`restore(ids)` swaps each action back to its place in the order of ids, which adjusts the actions that it passes. Each keeps its id, and one that's older than the trimmed actions comes after `start`. It fails with a `RestoreRefusal`, which is the first of these that holds:
- `:not_restorable(id)` names the first of your ids that isn't restorable.
- `:needs(others)` names the restorable actions that `commute` won't let yours ahead of, directly or through one another.
- `:stuck(id, later)` says that `commute` declined to swap this action back past that later one.
- `:replay_failed(id, problem)` names the first action of the restored history that doesn't apply.

### Writing a merge rule
`merge(withdrawn, new)` is given two operations that start from the same state, and returns none if they conflict. Otherwise it returns `Merged { withdrawn, new }`, with each adjusted to run after the other, and each again under its own name. So `withdrawn` followed by the adjusted `new` has to do what `new` followed by the adjusted `withdrawn` does. In the drawing demo, "paint 1 red" and "draw a sun at 0" become "paint 2 red" and "draw a sun at 0".

**Restoring needs a `commute` that can swap back whatever was swapped or merged.** If it gives other operations than it started with, undo and redo can change what your actions do. That happens when operations lose information. For example, deleting an item by closing its gap makes the positions on its two sides into one, which is why the demo keeps an erased stroke's place.

Without a merge rule, declining a swap only makes more dependents. **With one, decline only a pair that really can't be swapped,** for two reasons:
- Declining to swap a pair back leaves a restore stuck.
- A withdrawn action that then depends on a conflicting one is lost with it, though it has no conflict of its own. No check looks for that.

## Checking your rules
**Always run `check_swaps_strictly` in your tests. If you have a merge rule, run `check_merges` and `check_swapping_back` as well,** since each looks for faults that the others don't. The fourth check, `check_swaps`, is a weaker form of the first, and you don't need both.

```stet
fn is_same<T: Equal>(a: T, b: T) -> Bool { a == b }

test "the rules pass their checks" {
  configs = [Config()]
  settings = ["a", "b"].flat_map(key => [1, 2].map(value => Setting { key, value }))
  expect unpick.check_swaps_strictly(configs, settings, apply, commute, is_same, is_same) == 8
  expect unpick.check_merges(configs, settings, apply, merge, is_same, is_same) == 8
  expect unpick.check_swapping_back(configs, settings, apply, commute, merge, is_same) == 16
}
```

All four checks take example states and operations. They go through each state, then each first operation, then each second, and they pair an operation with itself too. They skip a pair that your rule declines. They don't ask about a swap unless the two operations apply in turn, or about a merge unless each applies from that state. They return how many swaps or merges they checked, or fail with the first bad one. That example holds the state, the pair, what the rule made of it, and the two outcomes that should have agreed. A failing test prints it all, and elsewhere you can catch it and print its fields.

| Check | What it asks | How it fails |
|-|-|-|
| `check_swaps_strictly` | The swapped pair applies and ends in the same state, and each action is still itself. | A `SwapFault` holds the `BadSwap`. |
| `check_swaps` | The swapped pair applies, and ends in a state that's `==`. | It fails with the `BadSwap` itself. |
| `check_merges` | Both orders apply and end in the same state, and each action is still itself. | A `MergeFault` holds the `BadMerge`. |
| `check_swapping_back` | Swapping a swapped pair gives exactly the original. After a merge, swapping "new, then adjusted withdrawn" gives exactly "withdrawn, then adjusted new". | A `SwapBackFault` holds the `BadSwapBack`. |

A `SwapFault` or a `MergeFault` is `:effect_changed`, or `:action_changed` if only an action did. A merge with its fields exchanged usually changes the effect, since each order then runs one operation twice.

A `SwapBackFault` is `:after_swap`, or `:after_merge` if only the merge is bad. Its pairs `reordered`, `expected` and `actual` are each in the order in which they would run. If `actual` is none, `commute` declined, so have it allow that pair, or decline the swap or the merge that led there.

Except in `check_swaps`, the last arguments are your own comparisons:
- `is_same_state` is given where the original order ended, and then where the other did. For a merge, the order with the withdrawn operation first comes first. Your state's type needs no `==`. Don't use `==` if the order of a Map or a Set matters to you, since it ignores that, or if a state can hold a NaN, which makes even a good swap look bad.
- `is_same_action` comes next, and is given an operation and then what the rule adjusted it to. Ignore only what a rule may adjust, such as a position.
- `is_exactly_same` takes the place of both in `check_swapping_back`. It's given the expected operation and then the actual one, and mustn't ignore anything.

The checks have these limits:
- **A check only sees your examples, and the differences that your comparisons see.** Give it several different operations of each kind, and look at the count, since 0 means that nothing was checked.
- Some faults only show at extreme values, so include those. In the configuration demo, swapping two raises could overflow if a raise could be negative. Its merge rule does fail near the largest Int, where two raises each apply alone and overflow together, and such a restore is refused with `:replay_failed`.
- `check_swaps` and `check_swapping_back` both pass a swap that exchanges the fields. The first also has both faults of `==`, and the second doesn't compare effects at all.
- The checks only try pairs. A restore can pass several actions by another route than its withdrawal took. If your rule's answers depend on that route, the restore can still be stuck, or give other operations. [tests/limits.tests](tests/limits.tests) has such a rule.

## Costs
A *replay* copies `start` and calls `apply` once for each action. There are no checkpoints, so trim to keep it short. The times below are for small operations.

**Recording** calls `apply` once, and `merge` once for each restorable action, so call `forget_restorable` when you're done with those. A list costs what its separate records would, with no replay and no copy of the state, and a list of a million took about 15 ms. A record or a list that's refused costs the operations that were tried and **a whole replay,** and calls neither rule. After a million actions, 1,000 refused records can take minutes.

**Withdrawing** takes one replay, and one swap for each chosen action with each later action that stays. Withdrawing the first of a million took about 20 ms, and so did undoing an import of 100,000 keys with one action after it. Withdrawing many actions with many after them still takes long. Remembering adds no call of your functions, though it copies the withdrawn actions and moves the other restorable ones up.

**Tracing dependents can be quadratic,** since each later action may also be swapped once with each dependent. A withdrawal that's blocked pays for that too, though it doesn't replay, and nor does `dependents`. Withdrawing the first of 10,000 actions with its 4,999 dependents took about 40 ms. An unknown id costs no call of your functions.

**Conflicts can be quadratic,** since each traces dependents among all the restorable actions after it. That's the only time that recording calls `commute`. A record with 10,000 separate conflicts took about 0.5 s.

**Restoring** takes a copy of the actions and one replay, and never calls `merge`. One action that needs no other takes at most one swap for each other restorable action and each later action. Restoring the first of a million took about 15 ms. **Restoring several can be quadratic,** since each is swapped past every later one. A million past one later action took about 90 ms, but 20,000 past 20,000 take seconds.

**Trimming** applies each action that it drops to `start`, and **moves every action that it keeps,** even if it drops just one. So don't trim after each record: with a million kept, 10,000 of those took about 10 s. Trim in batches, as in `if history.actions.size >= 2 * keep { history.trim(keep) }`. That moves one action for each record on average, and holds up to twice as many actions. With a million kept, 2,000,000 records then took about 40 ms in all.

## What's proved
### Whether or not your rules are right
- The state is always what replaying the actions from the start gives.
- The actions that stay keep their ids and their order, no id is given out twice, and `get` finds each action's own operation.
- A call is refused exactly when one of its reasons above holds. It gives the first that does, and changes nothing.
- Recording adds your operation as you gave it. What stays restorable is exactly what the merges gave, less each conflicting action and its dependents.
- A later action is a dependent exactly when your rule won't let it past the chosen actions and the dependents before it, as the swaps so far have adjusted them. If the rule never adjusts anything, that's exactly when it declines to swap the action with one of those.
- A withdrawal removes and returns just what you chose, and its dependents if you asked for those. It leaves `start` and the earlier actions alone. With a merge rule, what it removed becomes restorable, and without one, nothing ever does.
- `restorable` lists each restorable action once, and none is also in the history. A restore brings back exactly those that you asked for, and the others stay restorable.
- After a withdrawal or a restore, each operation is exactly what your rule's swaps made of it.
- A list that's accepted gives the same history, restorable actions and ids [as separate records would](proofs/laws/record_all_matches_record.stet).
- Where withdrawing each action alone, newest first, would succeed, `withdraw_all` [gives the same history and restorable actions](proofs/laws/withdraw_all_matches_withdraw.stet), with the same number of swaps. It can also succeed where those wouldn't, since only what stays at the end has to replay.
- Trimming keeps the state, the newest actions and the restorable ones. Forgetting what's restorable changes nothing else.
- Your functions are called as often as [Costs](#costs) says, apart from the two costs that are [only tested](#whats-only-tested).
- Each check passes only if every swap or merge among your examples does what it asks, and its count is exact. It fails only with one of your examples that really is bad, for the reason that it gives, and shows what really happened to that example.

### If your rules are sound
A commutation rule is *sound* if each swapped pair ends in the same state as the original pair. A merge rule is sound if each merged pair applies in both orders and ends in the same state. Both are only asked of pairs that apply, from the states that a history of this length could reach.

- With a sound commutation rule, running what was withdrawn after the actions that stay gives the state from before the withdrawal. A withdrawal never fails with `:replay_failed`.
- With both rules sound, restoring the whole of a withdrawal straight away, when that succeeds, [gives the state from before it](proofs/laws/restore_undoes_withdrawal.stet). If you've only recorded work in between, and none of it conflicts with that withdrawal, it gives that state with the new work applied, as merged.

"The same state" can mean identical, or only `==`, as for Maps with their keys in different orders. If it's only `==`, so are the states that are promised. That also takes an `apply` that does the same to equal states, and an `==` that's transitive.

**Soundness is only about where a pair ends, so still run the checks.** It doesn't say which action has which effect, or whether a restore succeeds. Nor does it cover other mixes of withdrawing and restoring, after which the same actions can end in a different state than they did before.

To prove your own rules sound, prove `history.is_sound` and `history.merges_soundly`, each with `:identical` or `:equal`. [The drawing's two rules](demo/drawing_proof.stet) and [the configuration's commutation rule](demo/config_proof.stet) are proved sound, as long as the history is too short to fill a List or a Map. It's also proved that every swap and merge of two drawing edits swaps back exactly, and that the configuration's swaps adjust nothing.

### Where the proofs stop
- They hold for any functions of yours **with Int as the state and the operation,** but weren't checked for every type. To rely on one for your own types, put a claim on your function that calls the package, as each demo's `undo` does.
- They cover the calls that return. If one of your functions panics or never ends, so does the call.
- The costs count calls of `apply`, `commute` and `merge`. They're counted at three wrappers, which are proved to make one call each for a sample function.

## What's only tested
- That the package's own code always returns is only tested, and some of its indexes and counters are checked at run time.
- So are the refusals' messages, which of several bad examples a check reports, and the configuration demo's merge rule.
- Random sessions test that two strokes of the drawing never change order, and that each edit stays with its own stroke, whatever you withdraw or restore.
- No bound is proved for a conflict or for restoring several actions, and nothing is proved about time, memory or copies. [test/large.stet](test/large.stet) runs histories of a million actions, a large state, and checks of a million pairs. Its time limit is there to catch quadratic work, or a copy of the state for each action.

The tests also compare generated histories with plain versions that are written apart from the claims, and do the same for three of the checks on 3,000 generated rules each. Of all 625 rules for adding one of two amounts, `check_swaps_strictly` passes just those that never withdraw the wrong amount from a history of three.

## Where things are
[unpick.stet](unpick.stet) has the history's calls and their claims, and the files beside it have the steps that those calls take. The four checks are in checks/. The terms that the claims use are defined in terms/, and the lemmas in proofs/, with a file for each subject. proofs/laws/ has the claims about several calls together. tests/ has the tests, and test/ has the script that times large inputs.
