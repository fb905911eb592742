# unpick
Selective undo for your own operations. It withdraws any past action from a history and keeps the later ones, or names the later actions that depend on it.

You supply a state type, an operation type and two named functions. `apply` carries out an operation, and `commute` swaps two neighboring operations or declines. An action is withdrawn by swapping it to the end and dropping it.

To use it in a Stet project, run `stet add path/to/this/folder local/unpick`.

```stet
import local/unpick { History, Inapplicable, Swapped, check_swaps_strictly }

type Config = Map<Text, Int>
data Change { key: Text, kind: Kind }
type Kind = define(Int) | raise(Size)

fn apply(edit config: Config, change: Change) fails Inapplicable {
  match change.kind {
    :define(value) => config[change.key] = value
    :raise(amount) => {
      edit value = config.get(change.key) else fail Inapplicable { reason: "no such key" }
      value = value.checked_add(amount) else fail Inapplicable { reason: "too large" }
    }
  }
}

// Changes to different keys can run in either order, and so can two raises.
fn commute(earlier: Change, later: Change) -> Swapped<Change>? {
  are_raises = earlier.kind is :raise(_) and later.kind is :raise(_)
  if earlier.key != later.key or are_raises { Swapped { earlier, later } } else { none }
}

test "one bad change is withdrawn, and the work since stays" {
  var history = History<Config, Change>.new(Map(), apply, commute)
  defined = history.record(Change { key: "workers", kind: :define(4) })
  mistake = history.record(Change { key: "workers", kind: :raise(900) })
  raised = history.record(Change { key: "workers", kind: :raise(2) })
  history.record(Change { key: "port", kind: :define(80) })

  history.withdraw(mistake)
  expect history.state == Map.of_pairs([("workers", 6), ("port", 80)])

  expect history.withdraw(defined) fails :blocked(dependents) and dependents == [raised]
  history.withdraw_with_dependents(defined)
  expect history.state == Map.of_pairs([("port", 80)])
}

// The order of the keys doesn't matter here, and this rule has no reason to adjust a change.
fn is_same_config(expected: Config, actual: Config) -> Bool { expected == actual }
fn is_same_change(original: Change, adjusted: Change) -> Bool { original == adjusted }

fn check_rule(rule: fn(Change, Change) -> Swapped<Change>?) -> Int {
  configs: List<Config> = [Map(), Map.of_pairs([("a", 5)])]
  var changes = List<Change>()
  for key in ["a", "b"] {
    for kind in [Kind.define(1), :define(2), :raise(3)] { changes.push(Change { key, kind }) }
  }

  check_swaps_strictly(configs, changes, apply, rule, is_same_config, is_same_change)
}

test "each swap keeps its pair's effect, and leaves each change itself" {
  expect check_rule(commute) == 21
}
```

[demo/config.stet](demo/config.stet) is this example as a program. [demo/main.stet](demo/main.stet) is a drawing editor whose rule also adjusts positions as it swaps. Run one with `stet run demo/main.stet`.

## Calls
| Call | What it does |
|-|-|
| `History.new(start, apply, commute)` | Makes an empty history. Read its `state`, `actions` and `start` directly. |
| `record(operation)` | Applies an operation and returns its `ActionId`. It fails with `Inapplicable` if `apply` does. |
| `get(id)` | Returns an action's operation as it now stands, or none. |
| `dependents(id)` | Names the later actions that block it, directly or through one another. |
| `withdraw(id)` | Withdraws one action, and returns its operation. |
| `withdraw_with_dependents(id)` | Withdraws it and its dependents, and returns those actions. |
| `trim(keep)` | Makes all but the newest `keep` actions part of `start`, for good. |
| `check_swaps_strictly(states, operations, apply, commute, is_same_state, is_same_action)` | Tries every ordered pair from every state. It returns how many swaps it checked, or fails with a `SwapFault` for the first bad one. |
| `check_swaps(states, operations, apply, commute)` | A weaker check of the same pairs, which only compares their effects, by `==`. It fails with a `BadSwap`. |

A request about an action can fail with a `Refusal`:
- `:unknown(id)`: it was never in this history, or has been withdrawn or trimmed.
- `:blocked(dependents)`: `withdraw` found that these later actions depend on it.
- `:replay_failed(id, problem)`: your rule allowed a swap after which this action doesn't apply.

Each history counts its ids from 1, and a copy counts on by itself, so use an id only with the history that gave it out.

To redo a withdrawal, record what it returned before you change anything else. Those operations have been adjusted to run last, and get new ids.

## Writing a rule
`commute(earlier, later)` returns none if `later` needs `earlier`. Otherwise it returns `Swapped { earlier, later }`, with each adjusted so that running `later` and then `earlier` does what the original pair did. Each field keeps the name of the operation that it came from. If you exchange the fields, the pair's effect is the same, but the wrong action's effect is withdrawn.

Declining is always safe, and only makes more dependents. A wrong swap whose operations still apply goes unnoticed in a withdrawal, so test your rule with `check_swaps_strictly`. Include extreme values: if a raise above could be negative, swapping two of them could overflow.

The check takes two more functions from you:
- `is_same_state(expected, actual)` is given where the pair ended, and then where the swapped pair did. Your state's type needs no `==`. Don't use `==` here if the order of a Map or a Set matters to you, since it ignores that, or if a state can hold a NaN, which isn't equal to itself.
- `is_same_action(original, adjusted)` is given an operation, and then the field of `Swapped` that's named for it. Ignore only what a swap may adjust. For the drawing editor, it's the same change at whatever position.

It fails with a `SwapFault`, whose `BadSwap` holds the state, the pair, what the rule made of it, and where each order ended:
- `:effect_changed(bad)`: the swapped pair didn't apply, or didn't end in the same state.
- `:action_changed(bad)`: the effect was the same, but one of the two is no longer the same action.

A failing test prints the whole failure. Elsewhere, catch it and print the `BadSwap`'s fields.

**The check is only as good as your examples and your two functions.** It can't see a slip that no example shows, or a difference that your functions ignore. So give it several different operations of each kind, and look at the count, since 0 means that nothing was swapped.

Prefer it to `check_swaps`, which passes a rule that exchanges the fields, misses a change in the order of a Map or a Set, and reports even a good swap if the state holds a NaN.

You can also prove a rule sound, by proving `history.is_sound(:identical)`, or `history.is_sound(:equal)` if a swap can reorder a Map's keys. [demo/drawing_proof.stet](demo/drawing_proof.stet) does the first, and [demo/config_proof.stet](demo/config_proof.stet) the second.

## Costs
A withdrawal takes one swap for each later action, one copy of `start` and one replay of the whole history. There are no checkpoints, so use `trim` to keep a replay short. Tracing dependents may swap each later action with each dependent before it, which is quadratic at worst, and a `withdraw` that's blocked pays that too. A `record` that fails costs a replay, which clears away whatever `apply` had half done.

With small operations, withdrawing the first of a million actions took about 20 ms. Withdrawing the first of 10,000, with 4,999 dependents among the rest, took about 40 ms.

## What's proved
**Of every history,** whether or not its rule is right:
- The state always equals a replay of the history's actions from its start.
- A call that's refused changes nothing, even if `apply` failed halfway. `record` is refused only if the operation doesn't apply, and a withdrawal only for the reasons listed above.
- A refusal that comes from `apply` holds the reason that `apply` gave, and `:replay_failed` names the first action that no longer applies.
- The actions that stay keep their ids and their order, and no id is given out twice.
- `get` returns that action's own operation, and none only if the action isn't there.
- `withdraw` removes just the action that you chose, and only if `dependents` names none. `withdraw_with_dependents` removes just that action and the ones that `dependents` names. Both leave `start` and the earlier actions as they were.
- `dependents` names a later action exactly when the rule won't let it past the chosen action and the dependents before it, as the swaps so far have adjusted them. The operations that stay, and those that are returned, are exactly what those swaps gave. `Rules.split` in [terms.stet](terms.stet) is the definition. For a rule that never adjusts anything, it comes to this: an action is named exactly when the rule won't swap it with the chosen one, or with one that's named before it.
- A withdrawal that succeeds calls `apply` once for each action that stays. It calls `commute` exactly once for each later action if there are no dependents, and at most that many times again for each dependent. `dependents` and a blocked `withdraw` keep to the same limit, and never call `apply`. A withdrawal whose replay fails keeps to both limits, and an unknown id calls neither function.
- `record` calls `apply` once, and replays the history only if that fails.
- Trimming keeps the state and the newest actions as they were, and applies each of the others to `start` once.

**If the rule is sound,** later actions keep their meaning: running what was withdrawn after the actions that stay gives the state from before the withdrawal. An action that's in the history is then only ever refused by `withdraw`, for having dependents. A rule is sound if each swap preserves its pair's effect, from every state that a history of this length could reach from its start. The two orders may end in identical states, and then so does the withdrawal. Or they may end in states that are only `==`, such as Maps with their keys in different orders, and then the withdrawal's is `==` too. That also takes an `apply` that does the same to equal states, and an `==` that's transitive.

**The rules of both demos are sound,** which includes the example above, as long as the start's size plus the number of actions is less than a List or a Map can hold. Soundness doesn't say which of a pair gets which part of their effect. The configuration's rule is also proved to leave both as they were. That each drawing edit stays with its own stroke is only tested.

**`check_swaps_strictly`** passes only if, by your two functions, every swap among your examples ends in the same state and leaves both actions themselves. It fails only with one of your examples that really is bad, for the reason that it gives, and that's the effect if both changed. Each of your functions is given the original first. Its `BadSwap` and its count are as for `check_swaps`. None of this says anything about examples that you didn't give it.

**`check_swaps`** passes only if each pair of the operations that applies from one of the states, and is swapped, then ends in a state that's `==`. It fails only with one of those examples that doesn't. A `BadSwap` shows what the rule made of the pair and where each order ended. The count is exactly the number of pairs that applied and were swapped.

### Where the proofs stop
- They cover the calls that return. If one of your functions panics or never ends, so does the call.
- They were checked for any `apply`, `commute` and pair of comparisons with Int as the state and the operation, but not for every type. To rely on one for your own types, put a claim on your function that calls the package, as each demo's `undo` does.
- The costs count calls of `apply` and `commute`, and not time, memory or copies. They're counted at two wrappers, which are proved to make one call each for a sample `apply` and `commute`.

## What's only tested
These are tested on examples: which of several bad swaps each check reports, and the refusals' messages. `check_swaps_strictly` is also compared with a plain version on 3,000 generated rules. And of all 625 rules for adding one of two amounts, it passes just those that never withdraw the wrong amount from a history of three. test/large.stet runs histories of a million actions, one with a large state and a check of a million pairs, each within a time limit that's there to catch quadratic work or a copy of the state for each action. Generated histories are also compared with a plain version, which is written apart from the claims. Indexes and counters that aren't proved are checked at run time.
