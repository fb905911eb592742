// The README's examples, as they're shown there apart from the package's name.
import unpick { History, Swapped }

type Config = Map<Text, Int>
data Setting { key: Text, value: Int }

fn apply(edit config: Config, setting: Setting) { config[setting.key] = setting.value }

// Settings of different keys can be made in either order.
fn commute(earlier: Setting, later: Setting) -> Swapped<Setting>? {
  if earlier.key != later.key { Swapped { earlier, later } } else { none }
}

fn main() {
  var history = History<Config, Setting>.new(Map(), apply, commute)
  history.record(Setting { key: "workers", value: 4 })
  mistake = history.record(Setting { key: "workers", value: 900 })
  history.record(Setting { key: "port", value: 80 })

  history.withdraw(mistake)
  Console.print("{history.state}")  // Map { "workers": 4, "port": 80 }
}

fn merge(withdrawn: Setting, new: Setting) -> unpick.Merged<Setting>? {
  if withdrawn.key != new.key { unpick.Merged { withdrawn, new } } else { none }
}

test "a withdrawn setting is restored after more work" {
  var history = History<Config, Setting>.remembering(Map(), apply, commute, merge)
  workers = history.record(Setting { key: "workers", value: 4 })
  history.withdraw(workers)
  history.record(Setting { key: "port", value: 80 })

  history.restore([workers])
  expect history.state == Map.of_pairs([("workers", 4), ("port", 80)])
}

fn is_same<T: Equal>(a: T, b: T) -> Bool { a == b }

test "the rules pass their checks" {
  configs = [Config()]
  settings = ["a", "b"].flat_map(key => [1, 2].map(value => Setting { key, value }))
  expect unpick.check_swaps_strictly(configs, settings, apply, commute, is_same, is_same) == 8
  expect unpick.check_merges(configs, settings, apply, merge, is_same, is_same) == 8
  expect unpick.check_swapping_back(configs, settings, apply, commute, merge, is_same) == 16
}
