// A search of every route, however roundabout. Each keystroke makes it about seven times slower, so
// it's only for short ones.
import ./blanks { blank_keys, fits, fitting_head, fitting_tail, is_sketch_of, key_stands_for }
import ./buffer { Buffer }
import ./editor { played }
import ./job { Job }
import ./keys { Keystroke }
import ./toolkit { is_made_of }

part exhaustive_proof

// Whether this does the job with no keys but letters and those in the toolkit, and with no pasting.
pub spec fn is_solution(job: Job, toolkit: [Keystroke], route: [Keystroke]) -> Bool {
  job.is_done_by(route) and is_made_of(route, toolkit) and not route.has(:paste)
}

pub spec fn has_solution(job: Job, toolkit: [Keystroke], budget: Int) -> Bool {
  any route: List<Keystroke> { is_solution(job, toolkit, route) and route.size <= budget }
}

export fn can_be_done(job: Job, toolkit: [Keystroke], budget: u8) -> Bool {
  claim result == has_solution(job, toolkit, budget)

  // With no pasting, these keys can't shorten a route.
  keys = toolkit.filter(key => key is not :copy_text | :paste | :undo | :redo) + blank_keys
  proof sketches_miss_nothing(job, toolkit, keys, budget)
  proof sketches_invent_nothing(job, toolkit, keys, budget)

  var dead_ends = Set<(Buffer, Size)>()
  finishes(job.start, job.target, keys, budget, edit dead_ends)
}

fn finishes(
  sketch: Buffer,
  target: [Char],
  keys: [Keystroke],
  budget: Size,
  edit dead_ends: Set<(Buffer, Size)>,
) -> Bool {
  proved require are_dead_ends(dead_ends, target, keys)
  claim terminates
  claim are_dead_ends(dead_ends, target, keys)
  claim result == can_fit(sketch, target, keys, budget)

  proof short_routes_close_small_gaps(sketch, target, keys, budget)
  if fits(sketch.text, target) { return true }
  if budget == 0 or (budget <= 2 and gap(sketch.text, target) > budget) { return false }

  // A last keystroke is quicker to try again than to remember.
  if budget >= 2 and dead_ends.has((copy sketch, budget)) { return false }
  for at, key in keys {
    invariant every tried in keys[..at] {
      not can_fit(sketch.after(tried), target, keys, budget - 1)
    }

    if budget == 1 and key.is_travel() { continue }

    // allow(deep-input): each call has a smaller budget, and the first fits in a u8.
    if finishes(sketch.after(key), target, keys, budget - 1, edit dead_ends) { return true }
  }

  if budget >= 2 { dead_ends.add((copy sketch, budget)) }
  false
}

// How many of the target's letters lie between the first misfit and the last. Two keystrokes can
// only edit in one place, so they'd have to type all of these.
fn gap(sketch: [Char], target: [Char]) -> Int {
  target.size - fitting_head(sketch, target) - fitting_tail(sketch, target)
}
