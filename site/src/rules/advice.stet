// Chooses a route to suggest, and works out what each unfamiliar shortcut in it is worth.
import ./direct { has_direct_route, needs_at_least }
import ./exhaustive { can_be_done, has_solution, is_solution }
import ./job { Job }
import ./keys { Keystroke }
import ./order { keeps_order }
import ./search { shortest_route }
import ./shortcut { Shortcut, shortcuts_in }
import ./toolkit { all_but, full_toolkit, leaving_out }

// Routes of every kind are only tried up to this many keystrokes, or she'd be kept waiting.
const exhaustive_reach = 6

// In a proofread, a lucky landing often saves one or two.
pub fn least_saving(job: Job) -> Size {
  if job.is_proofread() { 3 } else { 1 }
}

pub data Lesson { key shortcut: Shortcut, saving: Size } where saving > 0
pub data Advice { route: List<Keystroke>, lessons: List<Lesson> }

// A lesson is fair if its shortcut really earns its saving. With every other key that she pressed
// or that the route uses, no route of up to six keystrokes comes within the least saving of it, and
// a direct one takes that many more.
pub spec fn is_fair(lesson: Lesson, job: Job, pressed: [Keystroke], route: [Keystroke]) -> Bool {
  others = all_but(lesson.shortcut, pressed, route)
  lesson.saving >= least_saving(job)
    and route.has(lesson.shortcut.keystroke)
    and not pressed.has(lesson.shortcut.keystroke)
    and not has_solution(job, others, min(route.size + least_saving(job) - 1, 6))
    and needs_at_least(job, others, route.size + lesson.saving)
}

// Whether a shortcut saves no more than this, because a direct route that's so much longer does
// without it. Her own will do too, and has `to_beat` keystrokes.
pub spec fn is_in_full(
  lesson: Lesson,
  job: Job,
  pressed: [Keystroke],
  route: [Keystroke],
  to_beat: Int,
) -> Bool {
  without = route.size + lesson.saving
  without == to_beat or has_direct_route(job, all_but(lesson.shortcut, pressed, route), without)
}

// Whether a shortcut has its lesson, or there's a good reason why not.
pub spec fn is_settled(
  shortcut: Shortcut,
  job: Job,
  pressed: [Keystroke],
  route: [Keystroke],
  to_beat: Int,
  lessons: [Lesson],
) -> Bool {
  too_close = route.size + least_saving(job) - 1
  pressed.has(shortcut.keystroke)
    or to_beat <= too_close
    or has_solution(job, all_but(shortcut, pressed, route), too_close)
    or any lesson in lessons { lesson.shortcut == shortcut }
}

// Returns none unless there's a route of fewer than `to_beat` keystrokes. A shortcut that's set
// aside is never in it. But if she pressed one, a lesson still has to beat what she could do with
// it.
pub fn advise(job: Job, pressed: [Keystroke], set_aside: [Shortcut], to_beat: Size) -> Advice? {
  claim needs_at_least(job, full_toolkit(pressed, set_aside), result?.route.size else to_beat)
  claim if result is some(advice) {
    is_solution(job, full_toolkit(pressed, set_aside), advice.route)
      and keeps_order(job, advice.route)
      and advice.route.size < to_beat
      and every lesson in advice.lessons {
        is_fair(lesson, job, pressed, advice.route)
          and is_in_full(lesson, job, pressed, advice.route, to_beat)
          and lesson.saving <= to_beat - advice.route.size
      }
  }

  claim if result is some(advice) {
    every shortcut: Shortcut {
      if advice.route.has(shortcut.keystroke) {
        is_settled(shortcut, job, pressed, advice.route, to_beat, advice.lessons)
      }
    }
  }

  route = try suggest(job, pressed, set_aside, to_beat)
  var lessons = List<Lesson>()
  shortcuts = shortcuts_in(route)
  for at, shortcut in shortcuts {
    invariant every done in shortcuts[..at] {
      is_settled(done, job, pressed, route, to_beat, lessons)
    }

    lesson = estimate(shortcut, job, pressed, route, to_beat) else continue
    if is_confirmed(lesson, job, pressed, route) { lessons.push(lesson) }
  }

  lessons.sort_by(lesson => -lesson.saving)
  prove every shortcut in shortcuts { is_settled(shortcut, job, pressed, route, to_beat, lessons) }
  Advice { route, lessons }
}

// A shortest direct route, if one has fewer than `to_beat` keystrokes.
pub fn suggest(
  job: Job,
  pressed: [Keystroke],
  set_aside: [Shortcut],
  to_beat: Size,
) -> List<Keystroke>? {
  claim needs_at_least(job, full_toolkit(pressed, set_aside), result?.size else to_beat)
  claim if result is some(route) {
    is_solution(job, full_toolkit(pressed, set_aside), route)
      and keeps_order(job, route)
      and route.size < to_beat
  }

  simplified(
    job,
    pressed,
    set_aside,
    try shortest_route(job, full_toolkit(pressed, set_aside), to_beat),
  )
}

// Does without each unfamiliar shortcut that the route can lose and be no longer.
fn simplified(
  job: Job,
  pressed: [Keystroke],
  set_aside: [Shortcut],
  take route: List<Keystroke>,
) -> List<Keystroke> {
  proved require is_solution(job, full_toolkit(pressed, set_aside), route)
    and keeps_order(job, route)
  claim is_solution(job, full_toolkit(pressed, set_aside), result)
    and result.size <= (old route).size
  claim keeps_order(job, result)

  var simplest = route
  for shortcut in Shortcut.all {
    invariant is_solution(job, full_toolkit(pressed, set_aside), simplest)

    if pressed.has(shortcut.keystroke) or not simplest.has(shortcut.keystroke) { continue }
    others = leaving_out(set_aside, all_but(shortcut, pressed, simplest))
    prove every key in others { full_toolkit(pressed, set_aside).has(key) }
    if shortest_route(job, others, simplest.size + 1) is some(simpler) { simplest = simpler }
  }

  simplest
}

// What a shortcut in the route saves over any direct route that does without it, if anything.
pub fn estimate(
  shortcut: Shortcut,
  job: Job,
  pressed: [Keystroke],
  route: [Keystroke],
  to_beat: Size,
) -> Lesson? {
  require route.size < to_beat

  if pressed.has(shortcut.keystroke) or not route.has(shortcut.keystroke) { return none }
  without = shortest_route(job, all_but(shortcut, pressed, route), to_beat)?.size else to_beat
  if without > route.size { Lesson { shortcut, saving: without - route.size } } else { none }
}

// An estimate stands, unless it's too small, or an indirect route does nearly as well without its
// shortcut. In a single change, that route has to be no longer.
pub fn is_confirmed(estimated: Lesson, job: Job, pressed: [Keystroke], route: [Keystroke]) -> Bool {
  spec toolkit = all_but(estimated.shortcut, pressed, route)
  spec reach = min(route.size + least_saving(job) - 1, exhaustive_reach)
  claim result == (estimated.saving >= least_saving(job) and not has_solution(job, toolkit, reach))

  others = all_but(estimated.shortcut, pressed, route)
  budget = u8(min(route.size + least_saving(job) - 1, exhaustive_reach))
  estimated.saving >= least_saving(job) and not can_be_done(job, others, budget)
}
