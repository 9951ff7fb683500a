// A breadth-first search for the shortest direct route through a job.
import ./buffer { Buffer }
import ./choices { direct_keys }
import ./direct { is_direct, is_direct_step, needs_at_least }
import ./editor { played }
import ./job { Job }
import ./keys { Keystroke }
import ./seen { Seen }

part search_proof

// A route, and the buffer that it leads to.
type Trail { route: List<Keystroke>, end: Buffer }

// Returns none unless there's a route of fewer than `limit` keystrokes.
export fn shortest_route(job: Job, toolkit: [Keystroke], limit: Size) -> List<Keystroke>? {
  claim if result is some(route) {
    is_direct(job, toolkit, route) and job.is_done_by(route) and route.size < limit
  }

  claim needs_at_least(job, toolkit, result?.size else limit)

  var seen = Seen(job.start)
  var frontier: List<Trail> = [Trail { route: [], end: job.start }]
  for length in 0..limit {
    invariant seen.start == job.start and are_trails(job, toolkit, frontier, length)
    invariant is_explored(job, toolkit, seen, frontier)
    invariant has_every_end(job, toolkit, seen, length)

    // No shorter direct route does the job, so the first that's found is a shortest.
    invariant needs_at_least(job, toolkit, length)

    if frontier.first_where(trail => trail.end.text == job.target) is some(trail) {
      return trail.route
    }

    // So no route of this length does the job either.
    prove every buffer: Buffer {
      if seen.has(buffer) { buffer.text != job.target }
    }

    // Extending is the slow part, so it's left out when its trails won't be followed any further.
    if length + 1 == limit { break }
    if finish_one(job, toolkit, frontier) is some(route) { return route }
    frontier = extend(job, toolkit, frontier, edit seen)
  }

  none
}

// The first of these trails that one more keystroke finishes, with that keystroke added.
fn finish_one(job: Job, toolkit: [Keystroke], trails: [Trail]) -> List<Keystroke>? {
  claim every length: Size {
    if are_trails(job, toolkit, trails, length) and result is some(route) {
      is_direct(job, toolkit, route) and job.is_done_by(route) and route.size == length + 1
    }
  }

  for trail in trails {
    // An edit removes the selection and types at most one letter, so most trails are far off.
    end = trail.end
    missing = job.target.size - (end.text.size - (end.to() - end.from()))
    if missing > 1 or (missing < 0 and end.has_selection()) { continue }
    for key in direct_keys(job, toolkit, end) {
      if not key.is_travel() and end.after(key).text == job.target { return trail.route + [key] }
    }
  }

  none
}

// Adds one keystroke to these trails in every way that leads somewhere new.
fn extend(job: Job, toolkit: [Keystroke], trails: [Trail], edit seen: Seen) -> List<Trail> {
  proved require seen.start == job.start
  proved require every trail in trails { trail.end.keyboard == job.start.keyboard }
  claim seen.start == job.start
  claim every length: Size {
    if are_trails(job, toolkit, trails, length) { are_trails(job, toolkit, result, length + 1) }
  }

  claim every buffer: Buffer {
    if (old seen).has(buffer) { seen.has(buffer) }
  }

  claim every buffer: Buffer {
    if seen.has(buffer) { (old seen).has(buffer) or ends_at(result, buffer) }
  }

  claim every trail in trails { is_expanded(job, toolkit, seen, trail.end) }

  var longer = List<Trail>()
  for trail in trails { longer.append(branches(job, toolkit, trail, edit seen)) }

  longer
}

fn branches(job: Job, toolkit: [Keystroke], trail: Trail, edit seen: Seen) -> List<Trail> {
  proved require seen.start == job.start and trail.end.keyboard == job.start.keyboard
  claim seen.start == job.start
  claim if is_direct(job, toolkit, trail.route)
      and played(job.start, trail.route).buffer == trail.end {
    are_trails(job, toolkit, result, trail.route.size + 1)
  }

  claim every buffer: Buffer {
    if (old seen).has(buffer) { seen.has(buffer) }
  }

  claim every buffer: Buffer {
    if seen.has(buffer) { (old seen).has(buffer) or ends_at(result, buffer) }
  }

  claim is_expanded(job, toolkit, seen, trail.end)

  var found = List<Trail>()
  choices = direct_keys(job, toolkit, trail.end)
  for at, key in choices {
    invariant every tried in choices[..at] { seen.has(trail.end.after(tried)) }

    if seen.follow(trail.end, key) is some(end) {
      var route = List<Keystroke>()
      route.reserve(trail.route.size + 1)
      route.extend(trail.route)
      route.push(key)
      found.push(Trail { route, end })
    }
  }

  found
}
