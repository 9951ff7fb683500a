// Proves that a buffer which is outrun can't finish the job as soon as one that's been seen.
part of outrun

spec fn has_stood_between(seen: Seen, number: Size, first: Int, last: Int) -> Bool {
  every caret in first..=last { seen.has_stood_at(number, caret) }
}

// `lead` is how many places beyond `last` the buffer may have typed its way to.
proof fn stays_outrun(
  seen: Seen,
  toolkit: [Keystroke],
  number: Size,
  buffer: Buffer,
  first: Int,
  last: Int,
  lead: Int,
  budget: Int,
) {
  require number + 1 < seen.legs.size and toolkit.has(:move(:right)) and lead >= 0
  require buffer.keyboard == seen.keyboard
  require 0 <= first <= last and has_stood_between(seen, number + 1, first, last)
  require first <= seen.legs[number].to.size - right_ahead(seen.legs[number], buffer)
  require min(right_behind(seen.legs[number], buffer) + 1, seen.legs[number].to.size) <= last + lead
  require can_finish(seen.legs, toolkit, number, buffer, budget)
  decreases budget + 1
  claim seen.can_finish(toolkit, budget + lead - 1)

  leg = seen.legs[number]
  prove every key: Keystroke {
    next = buffer.after(key)
    if is_direct_step(leg, toolkit, buffer, key)
        and can_finish(
          seen.legs,
          toolkit,
          next_leg(seen.legs, number, next.text),
          next,
          budget - 1,
        ) {
      seen.can_finish(toolkit, budget + lead - 1)
    }
  } by {
    next = buffer.after(key)
    steps_a_place_at_most(leg, toolkit, buffer, key)
    if next.text == leg.to {
      stood = Buffer { ..next, caret: min(next.caret, last), anchor: min(next.caret, last) }
      walks_right(seen.legs, toolkit, number + 1, stood, next, budget - 1)
      more_never_hurts(
        seen.legs,
        toolkit,
        number + 1,
        stood,
        budget - 1 + next.caret - stood.caret,
        budget + lead - 1,
      )
      prove seen.has_stood_at(number + 1, stood.caret)
    } else {
      stays_outrun(seen, toolkit, number, next, first, last, lead + 1, budget - 1)
    }
  }
}

proof fn steps_a_place_at_most(leg: Leg, toolkit: [Keystroke], buffer: Buffer, key: Keystroke) {
  require is_direct_step(leg, toolkit, buffer, key) and leg.from != leg.to

  spec next = buffer.after(key)
  claim right_behind(leg, next) <= right_behind(leg, buffer) + 1
  claim right_ahead(leg, next) <= right_ahead(leg, buffer)
  claim if next.text == leg.to {
    not next.has_selection()
      and next.wanted_column is none
      and leg.to.size - right_ahead(leg, buffer) <= next.caret <= right_behind(leg, buffer) + 1
  }
}

// A buffer can get to one that's further right with a → for each place between them.
proof fn walks_right(
  legs: [Leg],
  toolkit: [Keystroke],
  number: Size,
  left: Buffer,
  right: Buffer,
  budget: Int,
) {
  require are_linked(legs) and number < legs.size and toolkit.has(:move(:right))
  require right.text == legs[number].from
    and not right.has_selection()
    and right.wanted_column is none
  require left.caret <= right.caret
    and left == Buffer { ..right, caret: left.caret, anchor: left.caret }
  require can_finish(legs, toolkit, number, right, budget)
  decreases right.caret - left.caret
  claim can_finish(legs, toolkit, number, left, budget + right.caret - left.caret)

  if left.caret < right.caret {
    walks_right(legs, toolkit, number, left.after(:move(:right)), right, budget)
  }
}

proof fn more_never_hurts(
  legs: [Leg],
  toolkit: [Keystroke],
  number: Size,
  buffer: Buffer,
  budget: Int,
  more: Int,
) {
  require budget <= more
  decreases budget + 1
  claim if can_finish(legs, toolkit, number, buffer, budget) {
    can_finish(legs, toolkit, number, buffer, more)
  }

  if budget >= 0 and number < legs.size {
    prove every key: Keystroke {
      next = buffer.after(key)
      leg = next_leg(legs, number, next.text)
      if can_finish(legs, toolkit, leg, next, budget - 1) {
        can_finish(legs, toolkit, leg, next, more - 1)
      }
    } by {
      next = buffer.after(key)
      more_never_hurts(legs, toolkit, next_leg(legs, number, next.text), next, budget - 1, more - 1)
    }
  }
}
