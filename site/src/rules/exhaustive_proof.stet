// Proves that searching with blanks finds a route just when there's a real one. `can_fit` is what
// the search works out, and `can_finish` is the same for real letters.
part of exhaustive

spec fn can_fit(sketch: Buffer, target: [Char], keys: [Keystroke], budget: Int) -> Bool {
  if fits(sketch.text, target) { return true }
  if budget <= 0 { return false }
  any key in keys { can_fit(sketch.after(key), target, keys, budget - 1) }
}

spec fn can_finish(buffer: Buffer, target: [Char], toolkit: [Keystroke], budget: Int) -> Bool {
  if buffer.text == target { return true }
  if budget <= 0 { return false }
  any key: Keystroke {
    is_useful(key, toolkit) and can_finish(buffer.after(key), target, toolkit, budget - 1)
  }
}

spec fn is_useful(key: Keystroke, toolkit: [Keystroke]) -> Bool {
  key is :letter(_) or (toolkit.has(key) and key is not :copy_text | :paste | :undo | :redo)
}

spec fn are_keys_for(keys: [Keystroke], toolkit: [Keystroke]) -> Bool {
  (every key in keys { is_useful(key, toolkit) })
    and (every key in toolkit {
      if is_useful(key, toolkit) { keys.has(key) }
    })
    and every key in blank_keys { keys.has(key) }
}

spec fn are_dead_ends(ends: Set<(Buffer, Size)>, target: [Char], keys: [Keystroke]) -> Bool {
  every end in ends { not can_fit(end.0, target, keys, end.1) }
}

proof fn short_routes_close_small_gaps(
  sketch: Buffer,
  target: [Char],
  keys: [Keystroke],
  budget: Size,
) {
  claim if budget <= 2 and can_fit(sketch, target, keys, budget) {
    gap(sketch.text, target) <= budget
  }

  prove every key in keys {
    if fits(sketch.after(key).text, target) { gap(sketch.text, target) <= 1 }
  }

  prove every first in keys {
    if can_fit(sketch.after(first), target, keys, 1) { gap(sketch.text, target) <= 2 }
  } by {
    prove every second in keys {
      if can_fit(sketch.after(first).after(second), target, keys, 0) {
        gap(sketch.text, target) <= 2
      }
    } by {
      edits_at_caret(sketch, first)
      edits_at_caret(sketch.after(first), second)
    }
  }
}

// Whether at most one letter has taken the place of a stretch that the caret touched.
spec fn is_edit_at_caret(before: Buffer, after: Buffer, from: Int) -> Bool {
  to = before.text.size - (after.text.size - after.caret)
  0 <= from <= before.caret <= to <= before.text.size
    and from <= after.caret
    and after.text[..from] == before.text[..from]
    and after.text[after.caret..] == before.text[to..]
}

spec fn is_one_step(before: Buffer, after: Buffer) -> Bool {
  after.text == before.text
    or is_edit_at_caret(before, after, after.caret)
    or is_edit_at_caret(before, after, after.caret - 1)
}

proof fn edits_at_caret(buffer: Buffer, key: Keystroke) {
  claim is_one_step(buffer, buffer.after(key))
}

proof fn sketches_miss_nothing(job: Job, toolkit: [Keystroke], keys: [Keystroke], budget: u8) {
  require are_keys_for(keys, toolkit)
  claim if has_solution(job, toolkit, budget) { can_fit(job.start, job.target, keys, budget) }

  if can_finish(job.start, job.target, toolkit, budget) {
    finishing_fits(job.start, job.start, job.target, toolkit, keys, budget)
  } else {
    prove every route: List<Keystroke> {
      if is_solution(job, toolkit, route) { route.size > budget }
    } by {
      if route.size <= budget {
        stays_hopeless(job, toolkit, budget, route, played(job.start, route).buffer)
      }
    }
  }
}

proof fn stays_hopeless(
  job: Job,
  toolkit: [Keystroke],
  budget: Int,
  route: [Keystroke],
  buffer: Buffer,
) {
  require not can_finish(job.start, job.target, toolkit, budget)
  require route.size <= budget and is_made_of(route, toolkit) and not route.has(:paste)
  require played(job.start, route).remembers(buffer)
  claim not can_finish(buffer, job.target, toolkit, budget - route.size)

  if route.size > 0 {
    before = route[..route.size - 1]
    if played(job.start, before).remembers(buffer) {
      stays_hopeless(job, toolkit, budget, before, buffer)
      more_never_hurts(buffer, job.target, toolkit, budget - route.size)
    } else {
      stays_hopeless(job, toolkit, budget, before, played(job.start, before).buffer)
    }
  }
}

proof fn more_never_hurts(buffer: Buffer, target: [Char], toolkit: [Keystroke], budget: Int) {
  claim if can_finish(buffer, target, toolkit, budget) {
    can_finish(buffer, target, toolkit, budget + 1)
  }

  prove every key: Keystroke {
    if budget > 0 and can_finish(buffer.after(key), target, toolkit, budget - 1) {
      can_finish(buffer.after(key), target, toolkit, budget)
    }
  } by {
    more_never_hurts(buffer.after(key), target, toolkit, budget - 1)
  }
}

proof fn finishing_fits(
  sketch: Buffer,
  real: Buffer,
  target: [Char],
  toolkit: [Keystroke],
  keys: [Keystroke],
  budget: Size,
) {
  require are_keys_for(keys, toolkit) and is_sketch_of(sketch, real)
  require can_finish(real, target, toolkit, budget)
  claim can_fit(sketch, target, keys, budget)

  prove every key: Keystroke {
    if budget > 0
        and is_useful(key, toolkit)
        and can_finish(real.after(key), target, toolkit, budget - 1) {
      can_fit(sketch, target, keys, budget)
    }
  } by {
    // Whichever letter a real route types, the search types one that stands for it.
    if key is :letter(letter) { blanks.some_blank_fits(letter) }
    prove every sketched in keys {
      if key_stands_for(sketched, key) { can_fit(sketch.after(sketched), target, keys, budget - 1) }
    } by {
      blanks.stays_a_sketch(sketch, real, sketched, key)
      finishing_fits(sketch.after(sketched), real.after(key), target, toolkit, keys, budget - 1)
    }
  }
}

proof fn sketches_invent_nothing(job: Job, toolkit: [Keystroke], keys: [Keystroke], budget: u8) {
  require are_keys_for(keys, toolkit)
  claim if can_fit(job.start, job.target, keys, budget) { has_solution(job, toolkit, budget) }

  if can_fit(job.start, job.target, keys, budget) {
    fitting_finishes(job.start, job.target, toolkit, keys, budget)

    // A job has no blanks to fill.
    prove every real: Buffer {
      if is_sketch_of(job.start, real) { real == job.start }
    }

    finishing_solves(job, toolkit, [], budget)
  }
}

spec fn can_be_filled(sketch: Buffer, target: [Char], toolkit: [Keystroke], budget: Int) -> Bool {
  any real: Buffer {
    is_sketch_of(sketch, real) and can_finish(real, target, toolkit, budget)
  }
}

proof fn fitting_finishes(
  sketch: Buffer,
  target: [Char],
  toolkit: [Keystroke],
  keys: [Keystroke],
  budget: Size,
) {
  require are_keys_for(keys, toolkit) and can_fit(sketch, target, keys, budget)
  claim can_be_filled(sketch, target, toolkit, budget)

  if fits(sketch.text, target) {
    real = Buffer { ..sketch, text: target }
    prove is_sketch_of(sketch, real) and can_finish(real, target, toolkit, budget)
  } else {
    prove every key in keys {
      if can_fit(sketch.after(key), target, keys, budget - 1) {
        can_be_filled(sketch, target, toolkit, budget)
      }
    } by {
      fitting_finishes(sketch.after(key), target, toolkit, keys, budget - 1)
      prove every later: Buffer {
        if is_sketch_of(sketch.after(key), later)
            and can_finish(later, target, toolkit, budget - 1) {
          can_be_filled(sketch, target, toolkit, budget)
        }
      } by {
        blanks.fills_backward(sketch, key, later)
      }
    }
  }
}

proof fn finishing_solves(job: Job, toolkit: [Keystroke], route: List<Keystroke>, budget: u8) {
  require route.size <= budget and is_made_of(route, toolkit) and not route.has(:paste)
  require can_finish(played(job.start, route).buffer, job.target, toolkit, budget - route.size)
  decreases budget - route.size
  claim has_solution(job, toolkit, budget)

  if not is_solution(job, toolkit, route) {
    buffer = played(job.start, route).buffer
    prove every key: Keystroke {
      if is_useful(key, toolkit)
          and can_finish(buffer.after(key), job.target, toolkit, budget - route.size - 1) {
        has_solution(job, toolkit, budget)
      }
    } by {
      finishing_solves(job, toolkit, route + [key], budget)
    }
  }
}
