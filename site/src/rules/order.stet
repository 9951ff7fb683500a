// The order in which a route makes a proofread's corrections, and what it spends on each.
import ./buffer { Buffer }
import ./correction { Correction }
import ./direct { is_direct, leg_reached, stays_in_turn }
import ./editor { Editor, played }
import ./job { Job }
import ./keys { Keystroke }

// After how many keystrokes a correction was made for good, never to be unmade. That's one more
// than the route has, if it ends unmade.
pub spec fn made_at(correction: Correction, start: Buffer, route: [Keystroke]) -> Int {
  claim 0 <= result <= route.size + 1

  if not correction.is_made_in(played(start, route).buffer.text) { return route.size + 1 }
  if route.is_empty() { 0 } else { made_at(correction, start, route[..route.size - 1]) }
}

fn find_made_at(correction: Correction, start: Buffer, route: [Keystroke]) -> Int {
  claim result == made_at(correction, start, route)

  var editor = Editor(start), since = if correction.is_made_in(start.text) { 0 } else { 1 }
  for at, key in route {
    invariant editor == played(start, route[..at])

    editor = editor.after(key)
    if not correction.is_made_in(editor.buffer.text) { since = at + 2 }
  }

  since
}

// Whether a route makes the job's corrections for good in the order that they're listed.
pub spec fn keeps_order(job: Job, route: [Keystroke]) -> Bool {
  every later in 0..job.corrections.size {
    every earlier in 0..later { goes_first(job, route, earlier, later) }
  }
}

// In a tie, the upper line goes first.
spec fn goes_first(job: Job, route: [Keystroke], earlier: Int, later: Int) -> Bool {
  (first, second) = (job.corrections[earlier], job.corrections[later])
  (made_at(first, job.start, route), first.row) <= (made_at(second, job.start, route), second.row)
}

pub proof fn direct_keeps_order(job: Job, toolkit: [Keystroke], route: [Keystroke]) {
  require job.legs() returns _
  require is_direct(job, toolkit, route) and job.is_done_by(route)
  claim keeps_order(job, route)

  stays_in_turn(job, toolkit, route)
  prove every later in 0..job.corrections.size {
    every earlier in 0..later { goes_first(job, route, earlier, later) }
  } by {
    keeps_order_so_far(job, toolkit, route, earlier, later)
  }
}

proof fn keeps_order_so_far(
  job: Job,
  toolkit: [Keystroke],
  route: [Keystroke],
  earlier: Int,
  later: Int,
) {
  require job.legs() returns _
  require is_direct(job, toolkit, route)
  require 0 <= earlier < later <= leg_reached(job.legs(), job.start, route)
  claim goes_first(job, route, earlier, later)

  before = route[..route.size - 1]
  stays_in_turn(job, toolkit, route)
  stays_in_turn(job, toolkit, before)
  if later <= leg_reached(job.legs(), job.start, before) {
    keeps_order_so_far(job, toolkit, before, earlier, later)
  }
}

// The same job, with its corrections listed in the order that these keys made them.
pub fn in_order_of(job: Job, route: [Keystroke]) -> Job {
  claim result == Job { ..job, corrections: result.corrections }
  claim is_permutation(result.corrections, job.corrections) and keeps_order(result, route)

  corrections = job.corrections.sorted_by(
    correction => (find_made_at(correction, job.start, route), correction.row)
  )
  Job { ..job, corrections }
}

// The keystrokes that each correction took, from just after the one before was made for good until
// it was. The last also gets any that follow.
pub fn spent_on_each(job: Job, route: [Keystroke]) -> List<Int> {
  claim result.size == job.corrections.size
  claim if job.is_proofread() { result.sum() == route.size }
  claim every count in 1..result.size {
    result[..count].sum() == made_at(job.corrections[count - 1], job.start, route)
  }

  var spent = List<Int>(), so_far = 0
  for at, correction in job.corrections {
    invariant spent.size == at and spent.sum() == so_far
    invariant every count in 1..=min(at, job.corrections.size - 1) {
      spent[..count].sum() == made_at(job.corrections[count - 1], job.start, route)
    }

    is_last = at == job.corrections.size - 1
    until = if is_last { route.size } else { find_made_at(correction, job.start, route) }
    spent.push(until - so_far)
    so_far = until
  }

  spent
}
