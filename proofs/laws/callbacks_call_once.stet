// The claims about cost count calls of `Applier.apply`, `Swapper.swap` and `Merger.merge`, since a
// claim can only count a function that it can name. These show that each of those calls its
// function just once.
import /callbacks { Applier, Merger, Swapper }
import /unpick { Inapplicable, Merged, Swapped }

pub fn applies_once(edit is_on: Bool, wanted: Bool) fails Inapplicable {
  claim switch_to.calls.size == 1

  Applier<Bool, Bool>.new(switch_to).apply(edit is_on, wanted)
}

pub fn asks_once(earlier: Bool, later: Bool) -> Swapped<Bool>? {
  claim swap_if_same.calls.size == 1

  Swapper<Bool>.new(swap_if_same).swap(earlier, later)
}

pub fn merges_once(withdrawn: Bool, new: Bool) -> Merged<Bool>? {
  claim merge_if_same.calls.size == 1

  Merger<Bool>.new(merge_if_same).merge(withdrawn, new)
}

fn switch_to(edit is_on: Bool, wanted: Bool) fails Inapplicable {
  if is_on == wanted { fail Inapplicable { reason: "it already is" } }
  is_on = wanted
}

fn swap_if_same(earlier: Bool, later: Bool) -> Swapped<Bool>? {
  if earlier == later { Swapped { earlier, later } } else { none }
}

fn merge_if_same(withdrawn: Bool, new: Bool) -> Merged<Bool>? {
  if withdrawn == new { Merged { withdrawn, new } } else { none }
}
