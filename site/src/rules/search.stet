// A breadth-first search for the shortest direct route through a job.
import ./buffer { Buffer }
import ./choices { direct_keys }
import ./direct {
  can_finish, is_direct, is_direct_step, leg_reached, needs_at_least, stays_in_turn,
}
import ./editor { played }
import ./job { Job }
import ./keys { Keystroke }
import ./leg { Leg, next_leg }
import ./order { direct_keeps_order, keeps_order }
import ./outrun { is_outrun }
import ./seen { Seen }

part search_proof

// A route, the number of the leg that it has reached, and the buffer that it leads to.
type Trail { route: List<Keystroke>, leg: Size, end: Buffer }

// Returns none unless there's a route of fewer than `limit` keystrokes.
export fn shortest_route(job: Job, toolkit: [Keystroke], limit: Size) -> List<Keystroke>? {
  claim if result is some(route) {
    is_direct(job, toolkit, route) and job.is_done_by(route) and route.size < limit
  }

  claim if result is some(route) { keeps_order(job, route) } by {
    if result is some(route) { direct_keeps_order(job, toolkit, route) }
  }

  claim needs_at_least(job, toolkit, result?.size else limit)

  var seen = Seen(job)
  var frontier: List<Trail> = [Trail { route: [], leg: 0, end: job.start }]
  proof sets_out(job, toolkit, seen, frontier)
  for length in 0..limit {
    invariant seen.is_for(job) and are_trails(job, toolkit, frontier, length)
    invariant can_follow(seen, frontier) and is_explored(toolkit, seen, frontier)
    invariant keeps_pace(job, toolkit, seen, length)

    // No shorter direct route does the job, so the first that's found is a shortest.
    invariant needs_at_least(job, toolkit, length)

    if frontier.first_where(trail => trail.end.text == job.target) is some(trail) {
      return trail.route
    }

    // So no route of this length does the job either.
    prove not seen.can_finish(toolkit, 0)
    prove needs_at_least(job, toolkit, length + 1)

    // Extending is the slow part, so it's left out when its trails won't be followed any further.
    if length + 1 == limit { break }
    if finish_one(job, seen.legs, toolkit, frontier) is some(route) { return route }
    spec (before, trails) = (seen, frontier)
    frontier = extend(job, toolkit, frontier, edit seen)
    proof goes_deeper(job, toolkit, before, trails, seen, frontier, length)
  }

  none
}

// The first of these trails that one more keystroke finishes, with that keystroke added.
fn finish_one(job: Job, legs: [Leg], toolkit: [Keystroke], trails: [Trail]) -> List<Keystroke>? {
  proved require legs == job.legs()
  claim every length: Size {
    if are_trails(job, toolkit, trails, length) and result is some(route) {
      is_direct(job, toolkit, route) and job.is_done_by(route) and route.size == length + 1
    }
  }

  for trail in trails {
    // An edit removes the selection and types at most one letter, so most trails are far off.
    end = trail.end
    missing = job.target.size - (end.text.size - (end.to() - end.from()))
    if missing > 1 or (missing < 0 and end.has_selection()) { continue }
    for key in direct_keys(legs[trail.leg], toolkit, end) {
      if not key.is_travel() and end.after(key).text == job.target { return trail.route + [key] }
    }
  }

  none
}

// Adds one keystroke to these trails in every way that leads somewhere new.
fn extend(job: Job, toolkit: [Keystroke], trails: [Trail], edit seen: Seen) -> List<Trail> {
  proved require seen.is_for(job) and can_follow(seen, trails)
  proved require every trail in trails { trail.end.text != job.target }
  claim seen.is_for(job) and can_follow(seen, result)
  claim every length: Size {
    if are_trails(job, toolkit, trails, length) { are_trails(job, toolkit, result, length + 1) }
  }

  claim has_grown_by(old seen, seen, result)
  claim every trail in trails { is_passed(seen, toolkit, trail.leg, trail.end) }

  var longer = List<Trail>()
  for trail in trails { longer.append(branches(job, toolkit, trail, edit seen)) }

  longer
}

fn branches(job: Job, toolkit: [Keystroke], trail: Trail, edit seen: Seen) -> List<Trail> {
  proved require seen.is_for(job) and can_follow(seen, [trail]) and trail.end.text != job.target
  claim seen.is_for(job) and can_follow(seen, result)
  claim if is_trail(job, toolkit, trail) { are_trails(job, toolkit, result, trail.route.size + 1) }
  claim has_grown_by(old seen, seen, result)
  claim is_passed(seen, toolkit, trail.leg, trail.end)

  var found = List<Trail>()
  if is_outrun(seen, toolkit, trail.leg, trail.end) { return found }
  choices = direct_keys(seen.legs[trail.leg], toolkit, trail.end)
  for at, key in choices {
    invariant every tried in choices[..at] {
      end = trail.end.after(tried)
      seen.has(next_leg(seen.legs, trail.leg, end.text), end)
    }

    if seen.follow(trail.leg, trail.end, key) is some((leg, end)) {
      var route = List<Keystroke>()
      route.reserve(trail.route.size + 1)
      route.extend(trail.route)
      route.push(key)
      found.push(Trail { route, leg, end })
    }
  }

  found
}
