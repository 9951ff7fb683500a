// Spares the search a proofread's earlier legs, once they can't lead anywhere new. Without this, it
// would go on trying ways to the first correction until it had found the last.
import ./buffer { Buffer }
import ./direct { can_finish, is_direct_step }
import ./keys { Keystroke }
import ./leg { Leg, are_linked, next_leg }
import ./seen { Seen }

part outrun_proof

// Whether the next leg has already stood wherever this buffer could soon leave the caret. Going any
// further takes a typed letter for each place, and → on the next leg is as quick as that.
pub fn is_outrun(seen: Seen, toolkit: [Keystroke], number: Size, buffer: Buffer) -> Bool {
  proved require buffer.keyboard == seen.keyboard
  claim every budget: Size {
    if result and can_finish(seen.legs, toolkit, number, buffer, budget) {
      seen.can_finish(toolkit, budget - 1)
    }
  }

  if number + 1 >= seen.legs.size or not toolkit.has(:move(:right)) { return false }
  leg = seen.legs[number]
  first = leg.to.size - right_ahead(leg, buffer)
  last = max(first, min(right_behind(leg, buffer) + 1, leg.to.size))
  for caret in first..=last {
    if not seen.has_stood_at(number + 1, caret) { return false }
  }

  prove every budget: Size {
    if can_finish(seen.legs, toolkit, number, buffer, budget) {
      seen.can_finish(toolkit, budget - 1)
    }
  } by {
    stays_outrun(seen, toolkit, number, buffer, first, last, 0, budget)
  }

  true
}

// The most right letters that can be behind the caret before it types another.
fn right_behind(leg: Leg, buffer: Buffer) -> Size {
  max(leg.from.common_prefix(leg.to).size, buffer.text[..buffer.from()].common_prefix(leg.to).size)
}

// The most right letters that can ever be ahead of the caret.
fn right_ahead(leg: Leg, buffer: Buffer) -> Size {
  max(leg.from.common_suffix(leg.to).size, buffer.text[buffer.to()..].common_suffix(leg.to).size)
}
