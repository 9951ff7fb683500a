// The terms in which the search is proved to miss no shorter route.
part of search

spec fn is_trail(job: Job, toolkit: [Keystroke], trail: Trail) -> Bool {
  is_direct(job, toolkit, trail.route)
    and leg_reached(job.legs(), job.start, trail.route) == trail.leg
    and played(job.start, trail.route).buffer == trail.end
}

spec fn are_trails(job: Job, toolkit: [Keystroke], trails: [Trail], length: Int) -> Bool {
  every trail in trails { trail.route.size == length and is_trail(job, toolkit, trail) }
}

// Whether each is on one of the search's legs, and has its keyboard.
spec fn can_follow(seen: Seen, trails: [Trail]) -> Bool {
  every trail in trails {
    trail.leg < seen.legs.size and trail.end.keyboard == seen.keyboard
  }
}

spec fn one_can_finish(legs: [Leg], toolkit: [Keystroke], trails: [Trail], budget: Int) -> Bool {
  any trail in trails { can_finish(legs, toolkit, trail.leg, trail.end, budget) }
}

// Nothing is forgotten, and whatever is new is the end of one of these trails.
spec fn has_grown_by(before: Seen, now: Seen, trails: [Trail]) -> Bool {
  every leg: Size {
    every buffer: Buffer {
      if before.has(leg, buffer) {
        now.has(leg, buffer)
      } else {
        not now.has(leg, buffer) or any trail in trails { trail.leg == leg and trail.end == buffer }
      }
    }
  }
}

// Whether the search has seen something that's a keystroke nearer to finishing than this is.
spec fn is_passed(seen: Seen, toolkit: [Keystroke], leg: Size, buffer: Buffer) -> Bool {
  every budget: Size {
    if can_finish(seen.legs, toolkit, leg, buffer, budget) { seen.can_finish(toolkit, budget - 1) }
  }
}

// Whatever has been seen is either still waiting, or has been passed.
spec fn is_explored(toolkit: [Keystroke], seen: Seen, waiting: [Trail]) -> Bool {
  every budget: Size {
    not seen.can_finish(toolkit, budget)
      or one_can_finish(seen.legs, toolkit, waiting, budget)
      or seen.can_finish(toolkit, budget - 1)
  }
}

// The search is as near to finishing as any direct route is after this many keystrokes.
spec fn keeps_pace(job: Job, toolkit: [Keystroke], seen: Seen, length: Int) -> Bool {
  every route: List<Keystroke> {
    if is_direct(job, toolkit, route) and job.is_done_by(route) {
      seen.can_finish(toolkit, route.size - length)
    }
  }
}

proof fn sets_out(job: Job, toolkit: [Keystroke], seen: Seen, trails: [Trail]) {
  require job.legs() returns _
  require seen.is_for(job)
    and trails.size == 1
    and trails[0].leg == 0
    and trails[0].end == job.start
  require every leg: Size {
    every buffer: Buffer { seen.has(leg, buffer) == (leg == 0 and buffer == job.start) }
  }

  claim is_explored(toolkit, seen, trails) and keeps_pace(job, toolkit, seen, 0)

  prove every route: List<Keystroke> {
    if is_direct(job, toolkit, route) and job.is_done_by(route) {
      can_finish(seen.legs, toolkit, 0, job.start, route.size)
    }
  } by {
    stays_in_turn(job, toolkit, route)
    traces_back(job, toolkit, route, 0)
  }
}

proof fn traces_back(job: Job, toolkit: [Keystroke], route: [Keystroke], budget: Int) {
  spec end = played(job.start, route).buffer

  require is_direct(job, toolkit, route)
  require can_finish(job.legs(), toolkit, leg_reached(job.legs(), job.start, route), end, budget)

  claim can_finish(job.legs(), toolkit, 0, job.start, route.size + budget)

  if not route.is_empty() {
    traces_back(job, toolkit, route[..route.size - 1], budget + 1)
  }
}

proof fn goes_deeper(
  job: Job,
  toolkit: [Keystroke],
  before: Seen,
  trails: [Trail],
  now: Seen,
  longer: [Trail],
  length: Size,
) {
  require is_explored(toolkit, before, trails) and keeps_pace(job, toolkit, before, length)
  require now.legs == before.legs and has_grown_by(before, now, longer)
  require every trail in trails { is_passed(now, toolkit, trail.leg, trail.end) }
  claim is_explored(toolkit, now, longer) and keeps_pace(job, toolkit, now, length + 1)

  // Each layer brings the search a keystroke nearer, however many of its trails were outrun.
  prove every budget: Size {
    if before.can_finish(toolkit, budget) { now.can_finish(toolkit, budget - 1) }
  }
}
