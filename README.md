# unpick
Selective undo for your own operations. It withdraws any past action from a history and keeps the later ones, or names the later actions that depend on it. With a merge rule, it can also [restore](#restoring) what was withdrawn, even after more work.

You supply a state type, an operation type and two named functions. `apply` carries out an operation, and `commute` swaps two neighboring operations or declines. An action is withdrawn by swapping it to the end and dropping it.

To use it in a Stet project, run `stet add path/to/this/folder local/unpick`.

```stet
import local/unpick {
  History, Inapplicable, Merged, Swapped, check_merges, check_swapping_back, check_swaps_strictly,
}

type Config = Map<Text, Int>
data Change { key: Text, kind: Kind }
type Kind = define(Int) | raise(Size)

fn apply(edit config: Config, change: Change) fails Inapplicable {
  match change.kind {
    :define(value) => config[change.key] = value
    :raise(amount) => {
      edit value = config.get(change.key) else fail Inapplicable { reason: "no such key" }
      value = value.checked_add(amount) else fail Inapplicable { reason: "too large" }
    }
  }
}

// Changes to different keys can run in either order, and so can two raises.
fn commute(earlier: Change, later: Change) -> Swapped<Change>? {
  are_raises = earlier.kind is :raise(_) and later.kind is :raise(_)
  if earlier.key != later.key or are_raises { Swapped { earlier, later } } else { none }
}

test "one bad change is withdrawn, and the work since stays" {
  var history = History<Config, Change>.new(Map(), apply, commute)
  defined = history.record(Change { key: "workers", kind: :define(4) })
  mistake = history.record(Change { key: "workers", kind: :raise(900) })
  raised = history.record(Change { key: "workers", kind: :raise(2) })
  history.record(Change { key: "port", kind: :define(80) })

  history.withdraw(mistake)
  expect history.state == Map.of_pairs([("workers", 6), ("port", 80)])

  expect history.withdraw(defined) fails :blocked(dependents) and dependents == [raised]
  history.withdraw_with_dependents(defined)
  expect history.state == Map.of_pairs([("port", 80)])
}

// The order of the keys doesn't matter here, and this rule has no reason to adjust a change.
fn is_same_config(expected: Config, actual: Config) -> Bool { expected == actual }
fn is_same_change(original: Change, adjusted: Change) -> Bool { original == adjusted }

fn check_rule(rule: fn(Change, Change) -> Swapped<Change>?) -> Int {
  configs: List<Config> = [Map(), Map.of_pairs([("a", 5)])]
  var changes = List<Change>()
  for key in ["a", "b"] {
    for kind in [Kind.define(1), :define(2), :raise(3)] { changes.push(Change { key, kind }) }
  }

  check_swaps_strictly(configs, changes, apply, rule, is_same_config, is_same_change)
}

test "each swap keeps its pair's effect, and leaves each change itself" {
  expect check_rule(commute) == 21
}
```

[demo/config.stet](demo/config.stet) is this example as a program. [demo/main.stet](demo/main.stet) is a drawing editor whose rule also adjusts positions as it swaps. An erased stroke keeps its place there, out of sight, so positions count it, and it can't be painted or erased again. Run one with `stet run demo/main.stet`.

## Calls
| Call | What it does |
|-|-|
| `History.new(start, apply, commute)` | Makes an empty history. Read its `state`, `actions` and `start` directly. |
| `History.remembering(start, apply, commute, merge)` | Makes one that also remembers what's withdrawn. |
| `record(operation)` | Applies an operation and returns its `ActionId`. It fails with `Inapplicable` if `apply` does. |
| `record_all(operations)` | Records [a list of operations](#recording-a-list) and returns their ids, or fails with a `ListRefusal` and records none. |
| `get(id)` | Returns an action's operation as it now stands, or none. |
| `dependents(id)` | Names the later actions that block it, directly or through one another. |
| `withdraw(id)` | Withdraws one action, and returns its operation. |
| `withdraw_with_dependents(id)` | Withdraws it and its dependents, and returns those actions. |
| `withdraw_all(ids)` | Withdraws [several actions](#withdrawing-several-actions) with one replay and returns them, or fails and withdraws none. |
| `restorable()` | Lists the ids of the withdrawn actions that are remembered, oldest first. |
| `restore(ids)` | Brings all of those actions back, or fails with a `RestoreRefusal` and changes nothing. |
| `forget_restorable()` | Forgets every restorable action, for good. |
| `trim(keep)` | Makes all but the newest `keep` actions part of `start`, for good. |
| `check_swaps_strictly(states, operations, apply, commute, is_same_state, is_same_action)` | Tries every ordered pair from every state. It returns how many swaps it checked, or fails with a `SwapFault` for the first bad one. |
| `check_swaps(states, operations, apply, commute)` | A weaker check of the same pairs, which only compares their effects, by `==`. It fails with a `BadSwap`. |
| `check_merges(states, operations, apply, merge, is_same_state, is_same_action)` | Tries a merge rule in the same way. It returns how many merges it checked, or fails with a `MergeFault` for the first bad one. |
| `check_swapping_back(states, operations, apply, commute, merge, is_exactly_same)` | Tries [both rules together](#checking-both-rules-together). It returns how many swaps and merges it checked, or fails with a `SwapBackFault` for the first that doesn't swap back. |

A request about an action can fail with a `Refusal`:
- `:unknown(id)`: it was never in this history, or has been withdrawn or trimmed.
- `:blocked(dependents)`: `withdraw` or `withdraw_all` found that these later actions depend on what you chose.
- `:replay_failed(id, problem)`: your rule allowed a swap after which this action doesn't apply.

Each history counts its ids from 1, and a copy counts on by itself, so use an id only with the history that gave it out.

Without a merge rule, you can still redo a withdrawal: record what it returned before you change anything else. Those operations have been adjusted to run last, and get new ids.

## Recording a list
`record_all` records each operation in turn, as `record` does, in a history with or without a merge rule. Each starts from the state that the one before it left, and becomes an action of its own under the next id, which you withdraw and restore as usual. An operation that's listed twice is recorded twice, and an empty list returns no ids.

```stet
test "a list is recorded whole, or not at all" {
  var history = History<Config, Change>.new(Map(), apply, commute)
  workers = Change { key: "workers", kind: :define(4) }
  more = Change { key: "workers", kind: :raise(2) }
  expect history.record_all([workers, more]) == [1, 2]

  expect history.record_all([more, Change { key: "port", kind: :raise(1) }]) fails refusal
    and refusal.place == 1
    and "{refusal}" == "the operation at place 1 doesn't apply: no such key"
  expect history.state == Map.of_pairs([("workers", 6)])
}
```

At the first operation that doesn't apply, it fails with a `ListRefusal`, and doesn't try the rest. Its `place` counts from 0, and its `problem` is what `apply` failed with. **A list that's refused changes nothing:** the operations before that one aren't recorded either, no id is used up, and nothing restorable is adjusted or lost. To keep those operations, record `operations[..refusal.place]`.

## Withdrawing several actions
Each withdrawal replays the history, so undo a list with `withdraw_all`, which replays once. It takes ids in any order, counts repeats once, and returns the withdrawn actions oldest first. Giving it none changes nothing.

```stet
test "an import is undone in one call" {
  var history = History<Config, Change>.new(Map(), apply, commute)
  imported = history.record_all(["a", "b", "c"].map(key => Change { key, kind: :define(1) }))
  history.record(Change { key: "port", kind: :define(80) })
  raised = history.record(Change { key: "b", kind: :raise(2) })

  expect history.withdraw_all(imported) fails :blocked(dependents) and dependents == [raised]
  history.withdraw_all(imported + [raised])
  expect history.state == Map.of_pairs([("port", 80)])
}
```

**All of them go, or none does.** Its `Refusal` is the first of these that holds:
- `:unknown(id)`: this is the first id that you gave that isn't in the history.
- `:blocked(dependents)`: these other actions depend on them, directly or through one another. The oldest is first.
- `:replay_failed(id, problem)`: this is the first action that stays and no longer applies.

Where withdrawing each alone, newest first, would succeed, it leaves exactly the same history and restorable actions. It can also succeed where those wouldn't, since only what stays at the end has to replay.

## Writing a rule
`commute(earlier, later)` returns none if `later` needs `earlier`. Otherwise it returns `Swapped { earlier, later }`, with each adjusted so that running `later` and then `earlier` does what the original pair did. Each field keeps the name of the operation that it came from. If you exchange the fields, the pair's effect is the same, but the wrong action's effect is withdrawn.

Without a merge rule, declining only makes more dependents. **With one, declining isn't always safe,** so decline only a pair that really can't be swapped:
- It can leave a redo [stuck](#restoring), if the rule declines to swap back a pair that was swapped or merged. [`check_swapping_back`](#checking-both-rules-together) looks for that.
- It can lose an action for good. A withdrawn action that then depends on one that conflicts with new work is forgotten with it, though it has no conflict of its own. No check looks for that.

A wrong swap whose operations still apply goes unnoticed in a withdrawal, so test your rule with `check_swaps_strictly`. Include extreme values: if a raise above could be negative, swapping two of them could overflow.

The check takes two more functions from you:
- `is_same_state(expected, actual)` is given where the pair ended, and then where the swapped pair did. Your state's type needs no `==`. Don't use `==` here if the order of a Map or a Set matters to you, since it ignores that, or if a state can hold a NaN, which isn't equal to itself.
- `is_same_action(original, adjusted)` is given an operation, and then the field of `Swapped` that's named for it. Ignore only what a swap may adjust. For the drawing editor, it's the same change at whatever position.

It fails with a `SwapFault`, whose `BadSwap` holds the state, the pair, what the rule made of it, and where each order ended:
- `:effect_changed(bad)`: the swapped pair didn't apply, or didn't end in the same state.
- `:action_changed(bad)`: the effect was the same, but one of the two is no longer the same action.

A failing test prints the whole failure. Elsewhere, catch it and print the `BadSwap`'s fields.

**The check is only as good as your examples and your two functions.** It can't see a slip that no example shows, or a difference that your functions ignore. So give it several different operations of each kind, and look at the count, since 0 means that nothing was swapped.

Prefer it to `check_swaps`, which passes a rule that exchanges the fields, misses a change in the order of a Map or a Set, and reports even a good swap if the state holds a NaN.

You can also prove a rule sound, by proving `history.is_sound(:identical)`, or `history.is_sound(:equal)` if a swap can reorder a Map's keys. [demo/drawing_proof.stet](demo/drawing_proof.stet) does the first, and [demo/config_proof.stet](demo/config_proof.stet) the second.

## Restoring
A history from `History.remembering` keeps each action that's withdrawn, dependents included. This carries on from the example above:

```stet
// The same pairs can be merged, and neither change needs adjusting.
fn merge(withdrawn: Change, new: Change) -> Merged<Change>? {
  if commute(withdrawn, new) is none { none } else { Merged { withdrawn, new } }
}

test "a withdrawn change is restored after more work" {
  var history = History<Config, Change>.remembering(Map(), apply, commute, merge)
  history.record(Change { key: "workers", kind: :define(4) })
  raised = history.record(Change { key: "workers", kind: :raise(2) })
  history.withdraw(raised)
  history.record(Change { key: "workers", kind: :raise(1) })

  expect history.restorable() == [raised]
  history.restore([raised])
  expect history.state == Map.of_pairs([("workers", 7)])
}

test "each merge ends the same in both orders, and leaves each change itself" {
  configs: List<Config> = [Map.of_pairs([("a", 5), ("b", 6)])]
  var changes = List<Change>()
  for key in ["a", "b"] {
    for kind in [Kind.define(1), :raise(2), :raise(3)] { changes.push(Change { key, kind }) }
  }

  expect check_merges(configs, changes, apply, merge, is_same_config, is_same_change) == 26
}
```

The restorable actions stand as a sequence that would run after the present state, with the latest withdrawal's first. `get`, `dependents` and the withdrawals treat them as absent, and `trim` leaves them restorable. Recording what a withdrawal returned is just new work, which can leave the original restorable as well, so use `restore` to redo.

`record` merges your operation with each of them in turn, and the history gets it as you gave it. A conflict never refuses it. Instead **the conflicting action is forgotten for good,** along with the restorable actions that depend on it by `commute`. Look at `restorable()` to see what's left.

`restore` takes ids in any order, and counts repeats once. Each action keeps its id and is swapped back to its place in the order of ids, which adjusts the actions that it passes. One that's older than the trimmed actions comes after `start`. A `RestoreRefusal` is the first of these that holds:
- `:not_restorable(id)`: this is the first id that you gave that isn't restorable. In a history from `History.new`, none is.
- `:needs(others)`: `commute` won't let them ahead of these restorable actions, directly or through one another. The oldest is first.
- `:stuck(id, later)`: `commute` declined to swap this action back past that later one.
- `:replay_failed(id, problem)`: this is the first action of the restored history that doesn't apply.

### Writing a merge rule
`merge(withdrawn, new)` is given two operations that start from the same state, and returns none if they conflict. Otherwise it returns `Merged { withdrawn, new }`, with each adjusted to run after the other. So `withdrawn` followed by the adjusted `new` has to do what `new` followed by the adjusted `withdrawn` does. Each field keeps the name of the operation that it came from. In [demo/main.stet](demo/main.stet), the edit that's further back shifts the other: "paint 1 red" and "draw a sun at 0" become "paint 2 red" and "draw a sun at 0".

**Restoring needs a commutation rule that can swap back what it swapped.** An action returns past the actions that it was withdrawn past, and past the new work that it was merged with. If `commute` declines one of those pairs, the restore is `:stuck`. If it gives other operations than it started with, undo and redo can change what your actions do. So [check both rules together](#checking-both-rules-together) too.

Test your rule with `check_merges`, which takes the same two comparisons as `check_swaps_strictly` and depends on your examples just as much. It tries each state, then each withdrawn operation, then each new one. It skips a pair that's declined, or if either doesn't apply from that state. `is_same_state` is given where the pair ended with the withdrawn one first, and then with the new one first. It fails with a `MergeFault`, whose `BadMerge` holds the state, the pair, what the rule made of it, and where each order ended:
- `:effect_changed(bad)`: the two orders didn't both apply, or didn't end in the same state. Exchanging the fields usually shows up here, since each order then runs one operation twice.
- `:action_changed(bad)`: the effect was the same, but one of the two is no longer the same action.

The rule above would fail that check near the largest Int, where two raises can each apply alone and overflow together. Such a restore is refused with `:replay_failed`.

### Checking both rules together
Two rules can pass both checks above, and still fail to restore. **If you have a merge rule, run `check_swapping_back` as well,** as both demos do:

```stet
test "each swap and each merge swaps back exactly" {
  configs: List<Config> = [Map.of_pairs([("a", 5), ("b", 6)])]
  var changes = List<Change>()
  for key in ["a", "b"] {
    for kind in [Kind.define(1), :raise(2), :raise(3)] { changes.push(Change { key, kind }) }
  }

  expect check_swapping_back(configs, changes, apply, commute, merge, (a, b) => a == b) == 52
}
```

Its last argument, `is_exactly_same(expected, actual)`, compares two operations. Unlike `is_same_action`, it mustn't ignore a position or anything else. The check tries each state, then each first operation, then each second, and asks two things in this order:
1. If the pair applies in turn and is swapped, swapping again gives back exactly that pair.
2. If each applies from that state and they're merged, with the first as withdrawn, swapping "new, then adjusted withdrawn" gives exactly "withdrawn, then adjusted new".

It returns the total of swaps and merges, or fails with a `SwapBackFault`, which is `:after_swap(bad)` or `:after_merge(bad)`. The `BadSwapBack` holds the `state`, the `first` and `second` operations, and three pairs, each in the order in which it would run:
- `reordered` is what the swap or the merge left.
- `expected` is what swapping that should have given.
- `actual` is what it gave, or none if `commute` declined.

If it was declined, have `commute` allow that pair, or decline the swap or the merge that led to it. If it gave another pair, your operations may be losing information. Deleting an item by closing its gap does, since the positions on its two sides become one. That's why the drawing demo keeps an erased stroke's place.

The check has limits:
- It only sees your examples, and only the differences that your comparison does. Look at the count, since 0 means that nothing was checked.
- It doesn't look at effects, and passes a rule that exchanges the fields. So keep `check_swaps_strictly` and `check_merges`.
- It only tries pairs. A restore can pass several actions by another route than its withdrawal took. If your rule's answers depend on that route, the restore can still be stuck, or give other operations. [tests/limits.tests](tests/limits.tests) has such a rule.

## Costs
A withdrawal takes one swap for each later action, one copy of `start` and one replay of the whole history. There are no checkpoints, so [trim](#trimming) to keep a replay short. Tracing dependents may swap each later action with each dependent before it, which is quadratic at worst, and a `withdraw` that's blocked pays that too. A `record` that fails costs a replay, which clears away whatever `apply` had half done. After a million actions, 1,000 refused records can take minutes.

`withdraw_all` takes one swap for each of its actions with each later action that stays, which is what single withdrawals would take, but just one copy of `start` and one replay. So many actions with many after them still take long, and a call that's blocked pays for tracing its dependents too. Undoing an import of 100,000 keys, with one action after it, took about 20 ms.

A list that's accepted costs what its separate records would, with no replay and no copy of the state. One that's refused costs the operations that were tried, one copy of `start` and one replay.

Remembering adds no call of your functions to a withdrawal, though it copies the withdrawn actions and moves the other restorable ones up. A `record` takes one merge for each restorable action, so call `forget_restorable` when you're done with them. Each conflict also traces dependents among the restorable actions after it. A restore takes one copy of `start` and of the actions, and one replay. One action that needs no other takes at most one swap for each other restorable action and each later action.

**Conflicts and restoring several actions can be quadratic.** Each conflict goes through all the restorable actions after it, and each restored action is swapped past every later one. Restoring 20,000 actions past 20,000 later ones takes seconds.

With small operations, withdrawing the first of a million actions took about 20 ms. Withdrawing the first of 10,000, with 4,999 dependents among the rest, took about 40 ms. Restoring the first of a million took about 15 ms, and restoring a million at once, past just one later action, about 90 ms. A `record` with 10,000 separate conflicts took about 0.5 s. Recording a list of a million took about 15 ms.

### Trimming
`trim` applies each action that it drops to `start`, and **moves every action that it keeps,** even if it drops just one. So don't trim after each record: with a million kept, 10,000 of those took about 10 s. Let the history grow, and trim it in batches:

```stet
if history.actions.size >= 2 * keep { history.trim(keep) }
```

That moves one action for each record on average, and holds up to twice as many actions. With a million kept, 2,000,000 records took about 40 ms in all.

## What's proved
These are proved with Int as the state and the operation. See [where the proofs stop](#where-the-proofs-stop) before you rely on one for your own types.

### Whether or not your rules are right
**Always:**
- The state equals a replay of the history's actions from its start.
- A call that's refused changes nothing, including what's restorable, even if `apply` failed halfway.
- A refusal that comes from `apply` holds the reason that `apply` gave, and `:replay_failed` names the first action that no longer applies.
- The actions that stay keep their ids and their order, and a history never gives out an id twice.
- `get` returns that action's own operation, and none only if the action isn't there.

**Recording:**
- `record` adds your operation as you gave it, and is refused only if it doesn't apply. It calls `apply` once, and replays the history only if that fails.
- A list that `record_all` accepts leaves the history, and what's restorable, exactly as separate records would, and returns the same ids. It calls `apply` once for each operation, and `merge` and `commute` exactly as often as those records would, conflicts included. [proofs/laws/record_all_matches_record.stet](proofs/laws/record_all_matches_record.stet) compares the two.
- A list is refused only if one of its operations doesn't apply after those before it, and the refusal gives the first such place. That costs one `apply` for each operation up to and including that one, and one replay. Neither rule is called.

**Withdrawing and trimming:**
- `dependents` names a later action exactly when the rule won't let it past the chosen action and the dependents before it, as the swaps so far have adjusted them. For a rule that never adjusts anything, it comes to this: an action is named exactly when the rule won't swap it with the chosen one, or with one that's named before it.
- `withdraw` removes just the action that you chose, and only if `dependents` names none. `withdraw_with_dependents` removes just that action and the ones that `dependents` names. Both leave `start` and the earlier actions as they were, and are refused only for the reasons under [Calls](#calls).
- The operations that stay, and those that are returned, are exactly what the swaps gave. `Rules.split` in [terms.stet](terms.stet) is the definition.
- A withdrawal that succeeds calls `apply` once for each action that stays. It calls `commute` exactly once for each later action if there are no dependents, and at most that many times again for each dependent. One whose replay fails costs no more.
- `dependents` and a blocked `withdraw` keep to that limit on `commute`, and never call `apply`. An unknown id calls neither.
- `withdraw_all` removes and returns just the actions that you chose, and leaves `start` and the actions before the oldest as they were. Giving no ids changes nothing. It's refused exactly when one of its [three reasons](#withdrawing-several-actions) holds, and gives the first that does. Its dependents and its operations are those of `Rules.split` too, with all of your actions being moved.
- Where withdrawing each alone, newest first, succeeds, so does `withdraw_all`. It leaves exactly the same history and restorable actions, and calls `commute` exactly as often. [proofs/laws/withdraw_all_matches_withdraw.stet](proofs/laws/withdraw_all_matches_withdraw.stet) compares the two.
- A `withdraw_all` that withdraws something calls `apply` once for each action that stays, and `commute` once for each withdrawn action with each later one that stays. One whose replay fails costs no more, and one that's blocked never calls `apply`.
- Trimming keeps the state, the newest actions and the restorable ones as they were, and applies each of the others to `start` once.

**Remembering and restoring:**
- With a merge rule, a withdrawal puts just what it withdrew ahead of the other restorable actions, and never calls `merge`. Without one, nothing is ever restorable.
- `restorable` lists each restorable action once, oldest first, and none is also in the history. `forget_restorable` forgets them all, and changes nothing else.
- `record` leaves restorable exactly what the merges gave, less each conflicting action and its dependents (`Rules.survivors`). Without a conflict it loses nothing, calls `merge` once for each restorable action, and never calls `commute`.
- A restore adds exactly the actions that you asked for, in the order of ids, and all the others stay restorable. Their operations are exactly what the swaps gave (`Rules.gathered` and `Rules.all_placed`). Giving no ids changes nothing.
- A restore is refused exactly when one of the four reasons under [Restoring](#restoring) holds, and gives the first that does.
- A restore replays at most once, and never calls `merge`. For one action that needs no other, it calls `commute` at most as many times as there are other restorable actions and later actions.

### If your rules are sound
A commutation rule is *sound* if each swapped pair ends in the same state as the original pair (`history.is_sound`). A merge rule is sound if each merged pair applies in both orders and ends in the same state (`history.merges_soundly`). Both are only asked of pairs that apply, from the states that a history of this length could reach.

"The same state" can mean identical, or only `==`, as for Maps with their keys in different orders. If it's only `==`, so are the states promised below. That also takes an `apply` that does the same to equal states, and an `==` that's transitive.

- **With a sound commutation rule,** running what was withdrawn after the actions that stay gives the state from before the withdrawal. A withdrawal never fails with `:replay_failed`.
- **With both rules sound,** restoring the whole of a withdrawal straight away, when that succeeds, gives the state from before it. If you've only recorded work in between, and none of it conflicts with that withdrawal, it gives that state with the new work applied, as merged. [proofs/laws/restore_undoes_withdrawal.stet](proofs/laws/restore_undoes_withdrawal.stet) states this.

**Soundness is only about where a pair ends, so it leaves three things open:**
- Which action has which effect. A rule that exchanges the fields of `Swapped` can be sound, and withdraw the wrong effect. So run `check_swaps_strictly` as well.
- Whether a restore succeeds. `check_swapping_back` looks for the usual cause of one that's stuck.
- What other mixes of withdrawing and restoring give. The same actions can end in a different state than they did before.

**The commutation rules of both demos are sound,** which includes the first example above, and so is the drawing's merge rule. That's as long as the history is too short to fill a List or a Map. Every swap and merge of two drawing edits also swaps back exactly. The configuration's commutation rule is also proved to leave both changes as they were. Its merge rule is only tested, and isn't sound where two raises overflow.

### The four checks
**`check_swaps_strictly`** passes only if, by your two functions, every swap among your examples ends in the same state and leaves both actions themselves. It fails only with one of your examples that really is bad, for the reason that it gives, and that's the effect if both changed. Each of your functions is given the original first. Its `BadSwap` and its count are as for `check_swaps`. None of this says anything about examples that you didn't give it.

**`check_swaps`** passes only if each pair of the operations that applies from one of the states, and is swapped, then ends in a state that's `==`. It fails only with one of those examples that doesn't. A `BadSwap` shows what the rule made of the pair and where each order ended. The count is exactly the number of pairs that applied and were swapped.

**`check_merges`** passes only if, by your two functions, every merge among your examples applies in both orders, ends in the same state and leaves both actions themselves. It fails only with one of your examples that really is bad, for the reason that it gives, and that's the effect if both changed. A `BadMerge` shows what the rule made of the pair and where each order ended. The count is exactly the number of pairs that each applied and were merged.

**`check_swapping_back`** passes only if, by your comparison, every swap and merge among your examples swaps back exactly. It fails only with one of your examples that really doesn't, and blames the merge only if that pair has no bad swap. A `BadSwapBack` shows what the rule made of the pair, what should have come back, and what did. The count is exactly the number of swaps and merges.

### Where the proofs stop
- They were checked for any `apply`, `commute`, `merge` and pair of comparisons with Int as the state and the operation, but not for every type. To rely on one for your own types, put a claim on your function that calls the package, as each demo's `undo` does.
- They cover the calls that return. If one of your functions panics or never ends, so does the call. That the package's own code always returns is only tested, and some of its indexes and counters are checked at run time.
- The costs count calls of `apply`, `commute` and `merge`, and not time, memory or copies. They're counted at three wrappers, which are proved to make one call each for a sample function.

## What's only tested
- The refusals' messages, and which of several bad swaps or merges each check reports.
- That each drawing edit stays with its own stroke, including when you restore part of a withdrawal or an earlier one, or restore after a trim.
- That two strokes never change order, whatever you withdraw or restore. Random sessions compare each drawing with every earlier one.
- Time and copies, including that an accepted list doesn't copy the state. test/large.stet runs histories of a million actions, one with a large state, and checks of a million pairs. Its time limit is there to catch quadratic work, or a copy of the state for each action.
- The cost of a conflict, or of restoring several actions. Both can be [quadratic](#costs).

Generated histories, which include lists and `withdraw_all`, are also compared with a plain version that's written apart from the claims. So are `check_swaps_strictly`, `check_merges` and `check_swapping_back`, each on 3,000 generated rules. And of all 625 rules for adding one of two amounts, `check_swaps_strictly` passes just those that never withdraw the wrong amount from a history of three.
