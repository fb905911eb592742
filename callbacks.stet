// Holds the user's functions. They're private to this module, so every call of them goes through
// `Applier.apply`, `Swapper.swap` or `Merger.merge`, where the claims about cost count it.
// proofs/laws/callbacks_call_once.stet shows that each of those makes just one call.
import ./unpick { Inapplicable, Merged, Swapped }

pub type Applier<State: Owned + Copy, Op: Owned + Copy> {
  function: fn(edit State, Op) fails Inapplicable,
}

pub fn Applier.new(take function: fn(edit State, Op) fails Inapplicable) -> Applier<State, Op> {
  claim identical(result.function, old function)

  Applier { function }
}

pub fn Applier.apply(self, edit state: State, operation: Op) fails Inapplicable {
  claim identical(@applied(some(old state), operation), if succeeds { some(state) } else { none })
  claim if fails problem { @refuses(some(old state), operation, problem) }

  @function(edit state, operation)
}

// The state after one operation. It's none if there's no start, or if the user's `apply` fails,
// panics or never ends.
pub spec fn Applier.applied(self, start: State?, operation: Op) -> State? {
  state = try start
  if @apply_to_copy(state, operation) returns _ { @apply_to_copy(state, operation) } else { none }
}

// Only claims call this, so a slip in `apply` doesn't change what they say.
fn Applier.apply_to_copy(self, start: State, operation: Op) -> State? {
  var state = copy start
  @function(edit state, operation) catch _ { return none }
  some(state)
}

// Whether there's a start, and the user's `apply` fails there with just this problem.
pub spec fn Applier.refuses(self, start: State?, operation: Op, problem: Inapplicable) -> Bool {
  state = start else return false
  @problem_with(state, operation) returns _ and @problem_with(state, operation) == some(problem)
}

// Only claims call this too.
fn Applier.problem_with(self, start: State, operation: Op) -> Inapplicable? {
  var state = copy start
  @function(edit state, operation) catch problem { return problem }
  none
}

pub type Swapper<Op: Owned + Copy> { function: fn(Op, Op) -> Swapped<Op>? }

pub fn Swapper.new(take function: fn(Op, Op) -> Swapped<Op>?) -> Swapper<Op> {
  claim identical(result.function, old function)

  Swapper { function }
}

pub fn Swapper.swap(self, earlier: Op, later: Op) -> Swapped<Op>? {
  claim identical(result, @swapped(earlier, later))

  @function(earlier, later)
}

// What the rule says of a pair. It's also none if the rule panics or never ends.
pub spec fn Swapper.swapped(self, earlier: Op, later: Op) -> Swapped<Op>? {
  if @ask(earlier, later) returns _ { @ask(earlier, later) } else { none }
}

// Only claims call this, so a slip in `swap` doesn't change what they say.
fn Swapper.ask(self, earlier: Op, later: Op) -> Swapped<Op>? { @function(earlier, later) }

pub type Merger<Op: Owned + Copy> { function: fn(Op, Op) -> Merged<Op>? }

pub fn Merger.new(take function: fn(Op, Op) -> Merged<Op>?) -> Merger<Op> {
  claim identical(result.function, old function)

  Merger { function }
}

pub fn Merger.merge(self, withdrawn: Op, new: Op) -> Merged<Op>? {
  claim identical(result, @merged(withdrawn, new))

  @function(withdrawn, new)
}

// What the merge rule says of a pair. It's also none if the rule panics or never ends.
pub spec fn Merger.merged(self, withdrawn: Op, new: Op) -> Merged<Op>? {
  if @ask(withdrawn, new) returns _ { @ask(withdrawn, new) } else { none }
}

// Only claims call this, so a slip in `merge` doesn't change what they say.
fn Merger.ask(self, withdrawn: Op, new: Op) -> Merged<Op>? { @function(withdrawn, new) }
