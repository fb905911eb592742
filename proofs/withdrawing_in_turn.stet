// Why withdrawing actions in turn, newest first, makes the same swaps as withdrawing them together.

part of unpick

// Whether this is what a history becomes when these actions are withdrawn, and nothing else.
internal spec fn History.has_withdrawn(self, before: History<State, Op>, ids: [ActionId]) -> Bool {
  reordered = @rules.moved_to_end(before.actions, ids)
  identical(@start, before.start)
    and identical(@rules, before.rules)
    and @next_id == before.next_id
    and (every id in ids { has_id(before.actions, id) })
    and @rules.are_free(before.actions, ids)
    and identical(@actions, reordered.kept)
    and identical(@withdrawn, if @remembers() { reordered.moved + before.withdrawn } else { [] })
}

proof fn Rules.swap_past_in_two(
  self,
  older: [Action<Op>],
  newer: [Action<Op>],
  action: Action<Op>,
) {
  claim if @swapped_past(newer, action) is some(first)
      and @swapped_past(older, first.action) is some(second) {
    identical(
      @swapped_past(older + newer, action),
      some(Passage { action: second.action, group: second.group + first.group }),
    )
  }

  last = newer.last() else return
  swapped = @swapper.swapped(last.operation, action.operation) else return
  passing = Action { id: action.id, operation: swapped.later }
  @swap_past_in_two(older, newer[..newer.size - 1], passing)
}

proof fn Rules.move_to_end_in_turn(
  self,
  actions: [Action<Op>],
  newer: [ActionId],
  oldest: ActionId,
  all: [ActionId],
) {
  spec first = @moved_to_end(actions, newer)
  spec second = @moved_to_end(first.kept, [oldest])

  require in_order(actions), every id in newer { oldest < id }
  require every id: ActionId { all.has(id) == (id == oldest or newer.has(id)) }
  require @are_free(actions, newer), @are_free(first.kept, [oldest])

  claim identical(@moved_to_end(actions, all), SpecReordered {
    ..second,
    moved: second.moved + first.moved,
  })

  claim @are_free(actions, all)

  last = actions.last() else return
  front = actions[..actions.size - 1]
  before = @moved_to_end(front, newer)
  @front_is_free(actions, newer)
  if not newer.has(last.id) { @front_is_free(first.kept, [oldest]) }
  @swap_past_keeps_ids(before.moved, last)
  @move_to_end_in_turn(front, newer, oldest, all)

  // None of the newer actions comes before the oldest, and any other action passes them all.
  if last.id == oldest { @move_to_end_of_none(front, newer) }
  @swap_past_in_two(@moved_to_end(before.kept, [oldest]).moved, before.moved, last)
}

proof fn Rules.passings_in_turn(
  self,
  actions: [Action<Op>],
  newer: [ActionId],
  oldest: ActionId,
  all: [ActionId],
) {
  require in_order(actions), every id in newer { oldest < id }
  require every id: ActionId { all.has(id) == (id == oldest or newer.has(id)) }
  require @are_free(actions, newer)

  claim count_chosen(actions, all)
    == count_chosen(actions, newer) + if has_id(actions, oldest) { 1 } else { 0 }
  claim count_passings(actions, all)
    == count_passings(actions, newer)
      + if has_id(actions, oldest) {
        count_later(@moved_to_end(actions, newer).kept, oldest)
      } else {
        0
      }

  claim if (every action in actions { action.id <= oldest }) {
    count_later(@moved_to_end(actions, newer).kept, oldest) == 0
  }

  last = actions.last() else return
  front = actions[..actions.size - 1]
  @front_is_free(actions, newer)
  @swap_past_keeps_ids(@moved_to_end(front, newer).moved, last)
  @passings_in_turn(front, newer, oldest, all)
}

// Only which ids are given matters, and not their order or how often each is.
internal proof fn History.has_withdrawn_in_any_order(
  self,
  before: History<State, Op>,
  sorted: [ActionId],
  ids: [ActionId],
) {
  require @has_withdrawn(before, sorted), every id: ActionId { sorted.has(id) == ids.has(id) }
  claim @has_withdrawn(before, ids)
  claim count_passings(before.actions, sorted) == count_passings(before.actions, ids)
}

internal proof fn History.has_withdrawn_none(self) {
  claim @has_withdrawn(self, []) and count_passings(@actions, []) == 0

  @rules.move_to_end_of_none(@actions, [])
  @rules.swaps_without_dependents(@actions, [])
}

internal proof fn History.has_withdrawn_one_more(
  self,
  middle: History<State, Op>,
  before: History<State, Op>,
  ids: [ActionId],
) {
  require ids.size > 0, every id in ids[1..] { ids[0] < id }
  require middle.has_withdrawn(before, ids[1..]), @has_withdrawn(middle, [ids[0]])
  claim @has_withdrawn(before, ids)
  claim count_passings(before.actions, ids)
    == count_passings(before.actions, ids[1..]) + count_later(middle.actions, ids[0])

  @rules.move_to_end_keeps_ids(before.actions, ids[1..])
  prove has_id(before.actions, ids[0])
  @rules.move_to_end_in_turn(before.actions, ids[1..], ids[0], ids)
  @rules.passings_in_turn(before.actions, ids[1..], ids[0], ids)
}
