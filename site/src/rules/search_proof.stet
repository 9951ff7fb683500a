// The terms in which the search is proved to miss no shorter route.
part of search

spec fn is_trail(job: Job, toolkit: [Keystroke], trail: Trail) -> Bool {
  is_direct(job, toolkit, trail.route)
    and leg_reached(job, trail.route) == trail.leg
    and played(job.start, trail.route).buffer == trail.end
    and trail.end.keyboard == job.start.keyboard
}

spec fn are_trails(job: Job, toolkit: [Keystroke], trails: [Trail], length: Int) -> Bool {
  every trail in trails { trail.route.size == length and is_trail(job, toolkit, trail) }
}

spec fn ends_at(trails: [Trail], leg: Size, buffer: Buffer) -> Bool {
  any trail in trails { trail.leg == leg and trail.end == buffer }
}

// Nothing is forgotten, and whatever is new is the end of one of these trails.
spec fn has_grown_by(before: Seen, now: Seen, trails: [Trail]) -> Bool {
  every leg: Size {
    every buffer: Buffer {
      if before.has(leg, buffer) {
        now.has(leg, buffer)
      } else {
        not now.has(leg, buffer) or ends_at(trails, leg, buffer)
      }
    }
  }
}

spec fn is_expanded(job: Job, toolkit: [Keystroke], seen: Seen, leg: Size, buffer: Buffer) -> Bool {
  next = next_leg(legs_of(job), leg, buffer.text)
  every key: Keystroke {
    if is_direct_step(legs_of(job)[next], toolkit, buffer, key) {
      seen.has(next, buffer.after(key))
    }
  }
}

// Whatever has been seen is either still waiting, or was the wrong text and has been followed up.
spec fn is_explored(job: Job, toolkit: [Keystroke], seen: Seen, waiting: [Trail]) -> Bool {
  every leg: Size {
    every buffer: Buffer {
      not seen.has(leg, buffer)
        or ends_at(waiting, leg, buffer)
        or (buffer.text != job.target and is_expanded(job, toolkit, seen, leg, buffer))
    }
  }
}

// The search has seen where every direct route of up to this length ends.
spec fn has_every_end(job: Job, toolkit: [Keystroke], seen: Seen, length: Int) -> Bool {
  every route: List<Keystroke> {
    if route.size <= length and is_direct(job, toolkit, route) {
      seen.has(leg_reached(job, route), played(job.start, route).buffer)
    }
  }
}
