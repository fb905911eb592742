import unpick { BadSwap, Swapped, check_swaps }
import ./letters { Edit, apply, commute }

fn row(text: Str) -> List<u8> { copy text.bytes }

test "a sound rule passes" {
  var changes = List<Edit>()
  for at in 0..5 {
    changes.extend([:insert(at, 'x'), :insert(at, 'y'), :delete(at)])
  }

  expect check_swaps([row(""), row("a"), row("abc")], changes, apply, commute) > 0
}

test "only the pairs that apply and are swapped count as checked" {
  // From "", the second insert swaps with the first, the delete is declined after an insert, and
  // it doesn't apply before one.
  expect check_swaps([row("")], [Edit.insert(0, 'x'), :delete(0)], apply, commute) == 1
  expect check_swaps([row("")], [Edit.delete(0)], apply, (_, _) => panic("not asked")) == 0
  expect check_swaps(List<List<u8>>(), [Edit.delete(0)], apply, commute) == 0
}

fn blind_swap_found(start: Str, changes: [Edit]) -> BadSwap<List<u8>, Edit>? {
  _ = check_swaps([row(start)], changes, apply, letters.swap_blindly) catch bad { return bad }
  none
}

test "a swap that forgets to adjust is caught, with its example" {
  (earlier, later) = (Edit.insert(0, 'x'), Edit.insert(0, 'y'))
  expect blind_swap_found("a", [earlier, later]) == BadSwap {
    state: row("a"),
    earlier,
    later,
    swapped: Swapped { earlier, later },
    expected: row("yxa"),
    actual: row("xya"),
  }
}

test "a swap that doesn't apply is caught" {
  expect blind_swap_found("", [:insert(0, 'x'), :delete(0)]) is some(bad)
    and bad.later == :delete(0)
    and bad.actual is none
}
