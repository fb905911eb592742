// The claims about cost count calls of `Applier.apply` and `Swapper.swap`, since a claim can only
// count a function that it can name. These show that each of those calls its function just once.
import /callbacks { Applier, Swapper }
import /unpick { Inapplicable, Swapped }

pub fn applies_once(edit is_on: Bool, wanted: Bool) fails Inapplicable {
  claim switch_to.calls.size == 1

  Applier<Bool, Bool>.new(switch_to).apply(edit is_on, wanted)
}

pub fn asks_once(earlier: Bool, later: Bool) -> Swapped<Bool>? {
  claim swap_if_same.calls.size == 1

  Swapper<Bool>.new(swap_if_same).swap(earlier, later)
}

fn switch_to(edit is_on: Bool, wanted: Bool) fails Inapplicable {
  if is_on == wanted { fail Inapplicable { reason: "it already is" } }
  is_on = wanted
}

fn swap_if_same(earlier: Bool, later: Bool) -> Swapped<Bool>? {
  if earlier == later { Swapped { earlier, later } } else { none }
}
