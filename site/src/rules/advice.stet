// Chooses a route to suggest, and works out what each unfamiliar shortcut in it is worth.
import ./direct { needs_at_least }
import ./job { Job }
import ./keys { Keystroke }
import ./search { shortest_route }
import ./shortcut { Shortcut, shortcuts_in }
import ./toolkit { all_but, full_toolkit }

pub data Lesson { key shortcut: Shortcut, saving: Size }
pub data Advice { route: List<Keystroke>, lessons: List<Lesson> }

// A lesson is fair if its shortcut really earns its saving. With every other key that she
// pressed or that the route uses, the job would still take that many keystrokes more.
pub spec fn is_fair(lesson: Lesson, job: Job, pressed: [Keystroke], route: [Keystroke]) -> Bool {
  lesson.saving > 0
    and route.has(lesson.shortcut.keystroke)
    and not pressed.has(lesson.shortcut.keystroke)
    and needs_at_least(job, all_but(lesson.shortcut, pressed, route), route.size + lesson.saving)
}

// Returns none unless there's a route of fewer than `to_beat` keystrokes.
pub fn advise(job: Job, pressed: [Keystroke], to_beat: Size) -> Advice? {
  claim needs_at_least(job, full_toolkit(pressed), result?.route.size else to_beat)
  claim if result is some(advice) {
    job.is_done_by(advice.route)
      and advice.route.size < to_beat
      and every lesson in advice.lessons {
        is_fair(lesson, job, pressed, advice.route) and lesson.saving <= to_beat - advice.route.size
      }
  }

  route = try suggest(job, pressed, to_beat)
  var lessons = List<Lesson>()
  for shortcut in shortcuts_in(route) {
    saving = direct_saving(shortcut, job, pressed, route, to_beat)
    if saving > 0 { lessons.push(Lesson { shortcut, saving }) }
  }

  lessons.sort_by(lesson => -lesson.saving)
  Advice { route, lessons }
}

// A shortest direct route, if one has fewer than `to_beat` keystrokes.
pub fn suggest(job: Job, pressed: [Keystroke], to_beat: Size) -> List<Keystroke>? {
  simplified(job, pressed, try shortest_route(job, full_toolkit(pressed), to_beat))
}

// How much longer than `route` a direct route is without this shortcut, counting no further than
// `to_beat`.
pub fn direct_saving(
  shortcut: Shortcut,
  job: Job,
  pressed: [Keystroke],
  route: [Keystroke],
  to_beat: Size,
) -> Size {
  if pressed.has(shortcut.keystroke) or not route.has(shortcut.keystroke) { return 0 }
  without = shortest_route(job, all_but(shortcut, pressed, route), to_beat)?.size else to_beat
  max(without - route.size, 0)
}

// Does without each unfamiliar shortcut that the route can lose and be no longer.
fn simplified(job: Job, pressed: [Keystroke], take route: List<Keystroke>) -> List<Keystroke> {
  proved require job.is_done_by(route)
  claim job.is_done_by(result) and result.size <= (old route).size

  var simplest = route
  for shortcut in Shortcut.all {
    if pressed.has(shortcut.keystroke) or not simplest.has(shortcut.keystroke) { continue }
    others = all_but(shortcut, pressed, simplest)
    if shortest_route(job, others, simplest.size + 1) is some(simpler) { simplest = simpler }
  }

  simplest
}
