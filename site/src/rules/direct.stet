// Defines a direct route, which travels to the change and then makes all of it there. It may travel
// any way at all, but it never erases on a side that's already right, or types a wrong letter.
// In a proofread it has a leg like that for each correction, and makes none of them out of turn.
//
// Only claims use these definitions. The search has its own code, in choices.stet.
import ./buffer { Buffer }
import ./editor { played }
import ./job { Job }
import ./keys { Keystroke }
import ./leg { Leg, next_leg }
import ./toolkit { is_made_of }

// Whether every direct route that does the job with this toolkit has at least `count` keystrokes.
pub spec fn needs_at_least(job: Job, toolkit: [Keystroke], count: Int) -> Bool {
  every route: List<Keystroke> {
    if is_direct(job, toolkit, route) and job.is_done_by(route) { route.size >= count }
  }
}

// Whether some direct route does the job with this toolkit in just `count` keystrokes.
pub spec fn has_direct_route(job: Job, toolkit: [Keystroke], count: Int) -> Bool {
  any route: List<Keystroke> {
    is_direct(job, toolkit, route) and job.is_done_by(route) and route.size == count
  }
}

// Whether this is a direct route that has no keys but letters and those in the toolkit.
pub spec fn is_direct(job: Job, toolkit: [Keystroke], route: [Keystroke]) -> Bool {
  follows_legs(job.legs(), job.start, toolkit, route)
}

spec fn follows_legs(legs: [Leg], start: Buffer, toolkit: [Keystroke], route: [Keystroke]) -> Bool {
  claim if result { is_made_of(route, toolkit) and not route.has(:paste) }

  last = route.last() else return true
  before = route[..route.size - 1]
  leg = legs.get(leg_reached(legs, start, before)) else return false
  follows_legs(legs, start, toolkit, before)
    and is_direct_step(leg, toolkit, played(start, before).buffer, last)
}

// The number of the leg that a route's next keystroke would belong to.
pub spec fn leg_reached(legs: [Leg], start: Buffer, route: [Keystroke]) -> Size {
  claim result < max(legs.size, 1)

  if route.is_empty() { return 0 }
  before = leg_reached(legs, start, route[..route.size - 1])
  next_leg(legs, before, played(start, route).buffer.text)
}

// Whether a direct route that has got this far can finish its last leg within `budget` keystrokes.
pub spec fn can_finish(
  legs: [Leg],
  toolkit: [Keystroke],
  number: Size,
  buffer: Buffer,
  budget: Int,
) -> Bool {
  claim if result { budget >= 0 and number < legs.size }

  if budget < 0 or number >= legs.size { return false }
  if number + 1 == legs.size and buffer.text == legs[number].to { return true }
  any key: Keystroke {
    next = buffer.after(key)
    is_direct_step(legs[number], toolkit, buffer, key)
      and can_finish(legs, toolkit, next_leg(legs, number, next.text), next, budget - 1)
  }
}

pub spec fn is_direct_step(leg: Leg, toolkit: [Keystroke], buffer: Buffer, key: Keystroke) -> Bool {
  opaque
  is_right_behind = buffer.from() <= right_head(buffer.text, leg.to)
  is_right_ahead = buffer.to() >= buffer.text.size - right_tail(buffer.text, leg.to)
  (key.is_travel() or leg.is_in_turn(buffer.after(key).text)) and match key {
    :move(_) | :select(_) | :select_all => toolkit.has(key) and buffer.text == leg.from
    :erase(motion) => toolkit.has(key)
      and is_at_change(buffer, leg.to)
      and (buffer.has_selection()
        or (is_right_behind and is_right_ahead and buffer.text.size > leg.to.size)
        or (motion is :left | :word_left | :line_start | :up | :top and not is_right_behind)
        or (motion is :right | :word_right | :line_end | :down | :bottom and not is_right_ahead))
    :letter(letter) => is_at_change(buffer, leg.to)
      and is_right_behind
      and leg.to.get(buffer.from()) == letter
      and (buffer.has_selection() or (is_right_ahead and buffer.text.size < leg.to.size))
    :cut_text | :copy_text | :paste | :undo | :redo => false
  }
}

// Whether the caret or the selection touches what lies between the right head and the right tail.
// Those overlap where a word is doubled, and then both copies are part of the change.
spec fn is_at_change(buffer: Buffer, target: [Char]) -> Bool {
  (head, tail) = (right_head(buffer.text, target), right_tail(buffer.text, target))
  shorter = min(buffer.text.size, target.size)
  buffer.to() >= min(head, shorter - tail)
    and buffer.text.size - buffer.from() >= min(tail, shorter - head)
}

spec fn right_head(text: [Char], target: [Char]) -> Int { text.common_prefix(target).size }
spec fn right_tail(text: [Char], target: [Char]) -> Int { text.common_suffix(target).size }

// A direct route is in turn wherever it has got to, so it can only finish the job on its last leg.
pub proof fn stays_in_turn(job: Job, toolkit: [Keystroke], route: [Keystroke]) {
  require is_direct(job, toolkit, route)
  claim job.legs()[leg_reached(job.legs(), job.start, route)]
    .is_in_turn(played(job.start, route).buffer.text)
  claim if job.is_done_by(route) {
    leg_reached(job.legs(), job.start, route) + 1 == job.legs().size
  }
}

// A check on the definitions above: however a route travels, it's direct if one edit then finishes
// it.
pub proof fn one_edit_is_direct(
  job: Job,
  toolkit: [Keystroke],
  travel: [Keystroke],
  last: Keystroke,
) {
  require not job.is_proofread() and job.start.text != job.target
  require job.is_done_by(travel + [last])
  require every key in travel { key.is_travel() and toolkit.has(key) }
  require last is :letter(_) or (last is :erase(_) and toolkit.has(last))
  claim is_direct(job, toolkit, travel + [last])

  travel_is_direct(job, toolkit, travel)
  last_edit_is_direct(job.legs()[0], toolkit, played(job.start, travel).buffer, last)
}

proof fn travel_is_direct(job: Job, toolkit: [Keystroke], travel: [Keystroke]) {
  require not job.is_proofread()
  require every key in travel { key.is_travel() and toolkit.has(key) }
  claim is_direct(job, toolkit, travel) and played(job.start, travel).buffer.text == job.start.text
}

proof fn last_edit_is_direct(leg: Leg, toolkit: [Keystroke], buffer: Buffer, last: Keystroke) {
  require buffer.text != leg.to and buffer.after(last).text == leg.to and leg.is_in_turn(leg.to)
  require last is :letter(_) or (last is :erase(_) and toolkit.has(last))
  claim is_direct_step(leg, toolkit, buffer, last)
}
