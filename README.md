# unpick
Selective undo for your own operations. It withdraws any past action from a history and keeps the later ones, or names the later actions that depend on it.

You supply a state type, an operation type and two named functions. `apply` carries out an operation, and `commute` swaps two neighboring operations or declines. An action is withdrawn by swapping it to the end and dropping it.

To use it in a Stet project, run `stet add path/to/this/folder local/unpick`.

```stet
import local/unpick { History, Inapplicable, Swapped, check_swaps }

type Config = Map<Text, Int>
data Change { key: Text, kind: Kind }
type Kind = define(Int) | raise(Size)

fn apply(edit config: Config, change: Change) fails Inapplicable {
  match change.kind {
    :define(value) => config[change.key] = value
    :raise(amount) => {
      edit value = config.get(change.key) else fail Inapplicable { reason: "no such key" }
      value = value.checked_add(amount) else fail Inapplicable { reason: "too large" }
    }
  }
}

// Changes to different keys can run in either order, and so can two raises.
fn commute(earlier: Change, later: Change) -> Swapped<Change>? {
  are_raises = earlier.kind is :raise(_) and later.kind is :raise(_)
  if earlier.key != later.key or are_raises { Swapped { earlier, later } } else { none }
}

test "one bad change is withdrawn, and the work since stays" {
  var history = History<Config, Change>.new(Map(), apply, commute)
  defined = history.record(Change { key: "workers", kind: :define(4) })
  mistake = history.record(Change { key: "workers", kind: :raise(900) })
  raised = history.record(Change { key: "workers", kind: :raise(2) })
  history.record(Change { key: "port", kind: :define(80) })

  history.withdraw(mistake)
  expect history.state == Map.of_pairs([("workers", 6), ("port", 80)])

  expect history.withdraw(defined) fails :blocked(dependents) and dependents == [raised]
  history.withdraw_with_dependents(defined)
  expect history.state == Map.of_pairs([("port", 80)])
}

test "the rule's swaps preserve each pair's effect" {
  var changes = List<Change>()
  for key in ["a", "b"] {
    for kind in [Kind.define(1), :define(2), :raise(3)] { changes.push(Change { key, kind }) }
  }

  expect check_swaps([Config(), Map.of_pairs([("a", 5)])], changes, apply, commute) > 0
}
```

[demo/main.stet](demo/main.stet) is a drawing editor whose rule also adjusts positions as it swaps. Run it with `stet run demo/main.stet`.

## Calls
| Call | What it does |
|-|-|
| `History.new(start, apply, commute)` | Makes an empty history. Read its `state`, `actions` and `start` directly. |
| `record(operation)` | Applies an operation and returns its `ActionId`. It fails with `Inapplicable` if `apply` does. |
| `get(id)` | Returns an action's operation as it now stands, or none. |
| `dependents(id)` | Names the later actions that block it, directly or through one another. |
| `withdraw(id)` | Withdraws one action, and returns its operation. |
| `withdraw_with_dependents(id)` | Withdraws it and its dependents, and returns those actions. |
| `trim(keep)` | Makes all but the newest `keep` actions part of `start`, for good. |
| `check_swaps(states, operations, apply, commute)` | Tries every ordered pair from every state. It returns how many swaps it checked, or fails with a `BadSwap` that holds the example. |

A request about an action can fail with a `Refusal`:
- `:unknown(id)`: it was never in this history, or has been withdrawn or trimmed.
- `:blocked(dependents)`: `withdraw` found that these later actions depend on it.
- `:replay_failed(id, problem)`: your rule allowed a swap after which this action doesn't apply.

To redo a withdrawal, record what it returned before you change anything else. Those operations have been adjusted to run last, and get new ids.

## Writing a rule
`commute(earlier, later)` returns none if `later` needs `earlier`. Otherwise it returns `Swapped { earlier, later }`, with each adjusted so that running `later` and then `earlier` does what the original pair did. Each field keeps the name of the operation that it came from. If you exchange the fields, the pair's effect is the same and `check_swaps` passes, but the wrong effect is withdrawn.

Declining is always safe, and only makes more dependents. A wrong swap whose operations still apply goes unnoticed in a withdrawal, so test your rule with `check_swaps`.

## Costs
A withdrawal takes one swap for each later action, one copy of `start` and one replay of the whole history. There are no checkpoints, so use `trim` to keep a replay short. Tracing dependents may swap each later action with each dependent before it, which is quadratic at worst, and a `withdraw` that's blocked pays that too. A `record` that fails costs a replay, which clears away whatever `apply` had half done.

With small operations, withdrawing the first of a million actions took about 20 ms. Withdrawing the first of 10,000, with 4,999 dependents among the rest, took about 40 ms.

## What's proved
- The state always equals a replay of the history's actions from its start.
- A call that's refused changes nothing, even if `apply` failed halfway.
- The actions that stay keep their ids and their order, and no id is given out twice.
- `withdraw` removes just the action that you chose, and only if `dependents` names none. `withdraw_with_dependents` removes just that action and the ones that `dependents` names.
- If every swap preserves its pair's effect from every state, then later actions keep their meaning: running what was withdrawn after the actions that stay gives the state from before the withdrawal. An action that's in the history is then only ever refused by `withdraw`, for having dependents.
- Moving an action to the end takes exactly one swap for each later action if it has no dependents, and at most that many again for each dependent.
- Trimming keeps the state and the newest actions as they were.

These cover the calls that return, and were checked with Int as the state and the operation, and with the types of the demo and of test/large.stet. The one about meaning needs a swapped pair to end in an identical state. It doesn't cover a rule whose states are only `==`, such as Maps with their keys in different orders, as in the example above.

## What's only tested
That `dependents` names exactly the actions that the rule blocks, and that the adjusted operations are the ones that the rule gave, is tested against a plain version on generated histories. `check_swaps`, the operation that `get` returns and the refusals' messages are tested on examples. Indexes and counters that aren't proved are checked at run time.
