// Chooses a route to suggest, and works out what each unfamiliar shortcut in it is worth.
import ./job { Job }
import ./keys { Keystroke }
import ./search { needs_at_least, shortest_route }
import ./shortcut { Shortcut, shortcuts_in }

pub data Lesson { key shortcut: Shortcut, saving: Size }
pub data Advice { route: List<Keystroke>, lessons: List<Lesson> }

// A lesson is fair if its shortcut really earns its saving. With every other shortcut that she
// knows or that the route uses, the job would still take that many keystrokes more.
pub spec fn is_fair(lesson: Lesson, job: Job, known: [Shortcut], route: [Keystroke]) -> Bool {
  lesson.saving > 0
    and route.has(lesson.shortcut.keystroke)
    and not known.has(lesson.shortcut)
    and needs_at_least(job, all_but(lesson.shortcut, known, route), route.size + lesson.saving)
}

// Returns none unless there's a route of fewer than `to_beat` keystrokes.
pub fn advise(job: Job, known: [Shortcut], to_beat: Size) -> Advice? {
  claim needs_at_least(job, Shortcut.all, result?.route.size else to_beat)
  claim if result is some(advice) {
    job.is_done_by(advice.route)
      and advice.route.size < to_beat
      and every lesson in advice.lessons {
        is_fair(lesson, job, known, advice.route) and lesson.saving <= to_beat - advice.route.size
      }
  }

  route = simplified(job, known, try shortest_route(job, Shortcut.all, to_beat))
  var lessons = List<Lesson>()
  for shortcut in shortcuts_in(route) {
    if known.has(shortcut) { continue }
    without = shortest_route(job, all_but(shortcut, known, route), to_beat)?.size else to_beat
    if without > route.size {
      lessons.push(Lesson { shortcut, saving: without - route.size })
    }
  }

  lessons.sort_by(lesson => -lesson.saving)
  Advice { route, lessons }
}

// Does without each unfamiliar shortcut that the route can lose and be no longer.
fn simplified(job: Job, known: [Shortcut], take route: List<Keystroke>) -> List<Keystroke> {
  proved require job.is_done_by(route)
  claim job.is_done_by(result) and result.size <= (old route).size

  var simplest = route
  for shortcut in Shortcut.all {
    if known.has(shortcut) or not simplest.has(shortcut.keystroke) { continue }
    others = all_but(shortcut, known, simplest)
    if shortest_route(job, others, simplest.size + 1) is some(simpler) { simplest = simpler }
  }

  simplest
}

// The shortcuts that she knows or that the route uses, with one left out.
pub fn all_but(left_out: Shortcut, known: [Shortcut], route: [Keystroke]) -> List<Shortcut> {
  claim every shortcut: Shortcut {
    result.has(shortcut)
      == (shortcut != left_out and (known.has(shortcut) or route.has(shortcut.keystroke)))
  }

  Shortcut.all.filter(
    other => other != left_out and (known.has(other) or route.has(other.keystroke))
  )
}
