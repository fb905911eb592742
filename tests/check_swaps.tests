import unpick { BadSwap, Swapped, check_swaps }
import ./letters { Edit, apply, commute }

fn row(text: Str) -> List<u8> { copy text.bytes }

test "a sound rule passes" {
  var changes = List<Edit>()
  for at in 0..5 {
    changes.extend([:insert(at, 'x'), :insert(at, 'y'), :delete(at)])
  }

  expect check_swaps([row(""), row("a"), row("abc")], changes, apply, commute) > 0
}

test "only the pairs that apply and are swapped count as checked" {
  // From "", the second insert swaps with the first, the delete is declined after an insert, and
  // it doesn't apply before one.
  expect check_swaps([row("")], [Edit.insert(0, 'x'), :delete(0)], apply, commute) == 1
  expect check_swaps([row("")], [Edit.delete(0)], apply, (_, _) => panic("not asked")) == 0
  expect check_swaps(List<List<u8>>(), [Edit.delete(0)], apply, commute) == 0
}

fn blind_swap_found(start: Str, changes: [Edit]) -> BadSwap<List<u8>, Edit>? {
  _ = check_swaps([row(start)], changes, apply, letters.swap_blindly) catch bad { return bad }
  none
}

test "a swap that forgets to adjust is caught, with its example" {
  (earlier, later) = (Edit.insert(0, 'x'), Edit.insert(0, 'y'))
  expect blind_swap_found("a", [earlier, later]) == BadSwap {
    state: row("a"),
    earlier,
    later,
    swapped: Swapped { earlier, later },
    expected: row("yxa"),
    actual: row("xya"),
  }
}

test "a swap that doesn't apply is caught" {
  expect blind_swap_found("", [:insert(0, 'x'), :delete(0)]) is some(bad)
    and bad.later == :delete(0)
    and bad.actual is none
}

// A wrong rule for one pair. It deletes the second letter for the first, which "aa" doesn't show.
fn careless_commute(earlier: Edit, later: Edit) -> Swapped<Edit>? {
  is_slip = earlier == :insert(0, 'x') and later == :delete(1)
  if is_slip { Swapped { earlier, later } } else { commute(earlier, later) }
}

test "a bad swap is found wherever its state and its operations are among the examples" {
  var rows: List<List<u8>> = [row("aa"), row("bb")]
  var changes: List<Edit> = [:delete(0), :insert(1, 'y')]
  changes.insert(each(0..3), :insert(0, 'x'))
  changes.insert(each(0..4), :delete(1))
  expect check_swaps(rows, changes, apply, careless_commute) > 0

  rows.insert(each(0..3), row("ab"))
  expect check_swaps(rows, changes, apply, careless_commute) fails bad
    and bad.state == "ab"
    and bad.earlier == :insert(0, 'x')
    and bad.later == :delete(1)
}

test "the count takes in every state, and every ordered pair" {
  // Of the four pairs, two apply to "abc", none to "a", one to "ab" and all to "abcd".
  rows = [row("abc"), row("a"), row("ab"), row("abcd")]
  expect check_swaps(rows, [Edit.delete(0), :delete(2)], apply, commute) == 2 + 0 + 1 + 4
}

test "the first bad swap is the one that's reported" {
  changes = [Edit.insert(0, 'x'), :insert(0, 'y'), :insert(0, 'z')]
  expect check_swaps([row("a"), row("b")], changes, apply, letters.swap_blindly) fails bad
    and bad.state == "a"
    and bad.earlier == :insert(0, 'x')
    and bad.later == :insert(0, 'y')
}

// Its `==` is lopsided, so it shows which way round two states are compared.
type Level { height: Int }

Level is Equal {
  fn equals(self, other: Level) -> Bool { @height >= other.height }
}

fn climb(edit level: Level, step: Int) { level.height += step }

test "the swapped pair's state is on the left of ==" {
  levels = [Level { height: 0 }]
  expect check_swaps(levels, [1], climb, (earlier, _) => Swapped { earlier, later: 2 }) == 1
  expect check_swaps(levels, [1], climb, (earlier, _) => Swapped { earlier, later: 0 }) fails _
}
