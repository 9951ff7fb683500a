// The terms in which the search is proved to miss no shorter route.
part of search

spec fn are_trails(job: Job, toolkit: [Keystroke], trails: [Trail], length: Int) -> Bool {
  every trail in trails {
    trail.route.size == length
      and is_direct(job, toolkit, trail.route)
      and played(job.start, trail.route).buffer == trail.end
      and trail.end.keyboard == job.start.keyboard
  }
}

spec fn ends_at(trails: [Trail], buffer: Buffer) -> Bool {
  any trail in trails { trail.end == buffer }
}

spec fn is_expanded(job: Job, toolkit: [Keystroke], seen: Seen, buffer: Buffer) -> Bool {
  every key: Keystroke {
    if is_direct_step(job, toolkit, buffer, key) { seen.has(buffer.after(key)) }
  }
}

// Whatever has been seen is either still waiting, or was the wrong text and has been followed up.
spec fn is_explored(job: Job, toolkit: [Keystroke], seen: Seen, waiting: [Trail]) -> Bool {
  every buffer: Buffer {
    not seen.has(buffer)
      or ends_at(waiting, buffer)
      or (buffer.text != job.target and is_expanded(job, toolkit, seen, buffer))
  }
}

// The search has seen where every direct route of up to this length ends.
spec fn has_every_end(job: Job, toolkit: [Keystroke], seen: Seen, length: Int) -> Bool {
  every route: List<Keystroke> {
    if route.size <= length and is_direct(job, toolkit, route) {
      seen.has(played(job.start, route).buffer)
    }
  }
}
