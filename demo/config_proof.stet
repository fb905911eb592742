// Why the configuration's rule is sound.

part of config

const max_keys = (1 << 32) - 1  // A Map has room for no more.

// Whether the configuration can't fill up, even if every action defines a new key.
spec fn has_room(history: History<Config, Change>) -> Bool {
  history.start.size + history.actions.size < max_keys
}

// The value that a change leaves under its key, or none if it doesn't apply.
spec fn new_value(value: Int?, kind: Kind) -> Int? {
  match kind {
    :define(defined) => defined
    :raise(amount) => if value is some(was) and was + amount <= Int.max_value() {
      was + amount
    } else {
      none
    }
  }
}

proof fn changes_one_key(history: History<Config, Change>, config: Config, change: Change) {
  spec after = history.applied(some(config), change)
  spec value = new_value(config.get(change.key), change.kind)

  require config.size < max_keys

  claim (after is none) == (value is none)
  claim if after is some(next) {
    next.size <= config.size + 1
      and next.get(change.key) == value
      and every key: Text { key == change.key or next.get(key) == config.get(key) }
  }
}

proof fn equal_by_lookups(a: Config, b: Config) {
  claim (a == b) == every key: Text { a.get(key) == b.get(key) }
}

proof fn grows_by_one_key(history: History<Config, Change>, steps: Int, config: Config) {
  require has_room(history), 0 <= steps <= history.actions.size, history.can_reach(steps, config)
  claim config.size <= history.start.size + steps

  if steps == 0 { return }
  prove every before: Config, change: Change {
    if history.can_reach(steps - 1, before)
        and history.applied(some(before), change) is some(next) {
      next.size <= history.start.size + steps
    }
  } by {
    grows_by_one_key(history, steps - 1, before)
  }
}

proof fn swap_is_sound(
  history: History<Config, Change>,
  config: Config,
  earlier: Change,
  later: Change,
) {
  require config.size + 1 < max_keys
  claim history.swap_keeps_effect(:equal, config, earlier, later)

  if commute(earlier, later) is none { return }
  after_earlier = history.applied(some(config), earlier) else return
  expected = history.applied(some(after_earlier), later) else return
  changes_one_key(history, config, earlier)
  changes_one_key(history, after_earlier, later)
  changes_one_key(history, config, later)
  after_later = history.applied(some(config), later) else return
  changes_one_key(history, after_later, earlier)
  actual = history.applied(some(after_later), earlier) else return
  equal_by_lookups(actual, expected)
}

proof fn key_order_is_ignored(
  history: History<Config, Change>,
  a: Config,
  b: Config,
  change: Change,
) {
  require a == b, a.size < max_keys
  claim are_alike(:equal, history.applied(some(a), change), history.applied(some(b), change))
}

proof fn rule_is_sound(history: History<Config, Change>) {
  require has_room(history)
  claim history.is_sound(:equal)

  prove every steps in 0..history.actions.size {
    every config: Config {
      if history.can_reach(steps, config) { config.size <= history.start.size + steps }
    }
  } by {
    grows_by_one_key(history, steps, config)
  }

  prove every config: Config, earlier: Change, later: Change {
    if config.size + 1 < max_keys { history.swap_keeps_effect(:equal, config, earlier, later) }
  } by {
    swap_is_sound(history, config, earlier, later)
  }

  prove every a: Config, b: Config, change: Change {
    if a == b and a.size < max_keys {
      are_alike(:equal, history.applied(some(a), change), history.applied(some(b), change))
    }
  } by {
    key_order_is_ignored(history, a, b, change)
  }
}
