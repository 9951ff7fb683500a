// Sets a job for a shortcut. It measures what the shortcut would save her in each candidate, and
// keeps the one where it saves the most.
import ../rules/advice { Lesson, estimate, is_confirmed, is_fair, is_in_full, suggest }
import ../rules/buffer { max_letters }
import ../rules/direct { needs_at_least }
import ../rules/job { Job }
import ../rules/keys { Keyboard, Keystroke }
import ../rules/shortcut { Shortcut, plain_keys, shortcuts_in }
import ../rules/toolkit { full_toolkit, is_made_of }
import ./candidates { candidates }
import ./goal { Goal }

// `partners` are the other shortcuts that the saving depends on, and that she doesn't use yet.
pub data Drill { job: Job, keystrokes: Size, saving: Size, partners: List<Shortcut> }

// When savings tie, a job of up to this many keystrokes goes before a longer one.
const longest_short_job = 6

// The same variant always gives the same job, so a reload doesn't change it. With some choices
// of shortcuts set aside, it may be that no candidate saves anything.
pub fn drill_for(goal: Goal, keyboard: Keyboard, variant: Size) -> Drill {
  claim is_best_of(result, candidates(goal, keyboard, variant), goal)
  claim is_as_promised(result, goal)

  best_of(candidates(goal, keyboard, variant), goal) else panic("every shortcut has a recipe")
}

// It's the job with the greatest measured saving. In a tie, one of up to six keystrokes goes first.
spec fn is_best_of(drill: Drill, jobs: [Job], goal: Goal) -> Bool {
  opaque
  jobs.has(drill.job)
    and saving_in(drill.job, goal) == drill.saving
    and (every job in jobs { (saving_in(job, goal) else 0) <= drill.saving })
    and every job in jobs {
      if saving_in(job, goal) == drill.saving and is_short(job, goal) { drill.keystrokes <= 6 }
    }
}

// Whether a job takes up to six keystrokes by a direct route.
spec fn is_short(job: Job, goal: Goal) -> Bool {
  not needs_at_least(job, full_toolkit(goal.other_keys, goal.set_aside), 7)
}

// She can take a route that no direct one beats with what the hint tells her, and the saving that
// the hint shows is held to the same rules as a lesson's. Neither has a shortcut that's set aside.
spec fn is_as_promised(drill: Drill, goal: Goal) -> Bool {
  opaque
  any route: List<Keystroke> {
    drill.job.is_done_by(route)
      and route.size == drill.keystrokes
      and needs_at_least(drill.job, full_toolkit(goal.other_keys, goal.set_aside), route.size)
      and names_its_keys(route, drill.partners, goal)
      and (every other in goal.set_aside {
        not route.has(other.keystroke) and not drill.partners.has(other)
      })
      and if drill.saving > 0 {
        lesson = Lesson { shortcut: goal.shortcut, saving: drill.saving }
        is_fair(lesson, drill.job, goal.other_keys, route)
          and is_in_full(lesson, drill.job, goal.other_keys, route, max_letters)
      }
  }
}

// Whether a hint names each key of the route that's new to her, and no partner that isn't one.
spec fn names_its_keys(route: [Keystroke], partners: [Shortcut], goal: Goal) -> Bool {
  opaque
  (every key in route {
    key is :letter(_)
      or plain_keys.has(key)
      or goal.other_keys.has(key)
      or key == goal.shortcut.keystroke
      or any partner in partners { partner.keystroke == key }
  })
    and every partner in partners {
      partner != goal.shortcut
        and route.has(partner.keystroke)
        and not goal.other_keys.has(partner.keystroke)
    }
}

fn partners_in(route: [Keystroke], goal: Goal) -> List<Shortcut> {
  proved require is_made_of(route, full_toolkit(goal.other_keys, goal.set_aside))
  claim names_its_keys(route, result, goal)

  shortcuts_in(route)
    .filter(other => other != goal.shortcut and not goal.other_keys.has(other.keystroke))
}

fn best_of(jobs: [Job], goal: Goal) -> Drill? {
  claim (result is none) == every job in jobs { saving_in(job, goal) is none }
  claim if result is some(best) { is_best_of(best, jobs, goal) and is_as_promised(best, goal) }

  // Confirming is slow, and never raises a saving, so the most promising job is tried first.
  prospects = ranked_prospects(jobs, goal)
  var best: Drill? = none
  for at, prospect in prospects {
    invariant (best is none) == (at == 0)
    invariant if best is some(drill) { is_as_promised(drill, goal) }
    invariant if best is some(drill) {
      jobs.has(drill.job) and saving_in(drill.job, goal) == drill.saving
    }

    invariant every tried in prospects[..at] {
      if saving_in(tried.job, goal) is some(measured) {
        best is some(drill) and drill.rank() <= rank_of(measured, tried.route.size)
      }
    }

    if best is some(drill) and drill.rank() <= prospect.best_rank() { continue }
    (job, route, saving) = (prospect.job, prospect.route, prospect.confirmed_saving(goal))
    if best is some(drill) and drill.rank() <= rank_of(saving, route.size) { continue }
    prove if saving > 0 {
      prospect.estimated == Lesson { shortcut: goal.shortcut, saving }
    }

    prove if saving > 0 and prospect.estimated is some(lesson) {
      is_fair(lesson, job, goal.other_keys, route)
        and is_in_full(lesson, job, goal.other_keys, route, max_letters)
    }

    best = Drill { job, keystrokes: route.size, saving, partners: partners_in(route, goal) }
  }

  prove every job in jobs {
    if saving_in(job, goal) is not none { best is not none }
  }

  prove if best is not none {
    any job in jobs { saving_in(job, goal) is not none }
  }

  best
}

// The job with the lowest rank is the best.
fn rank_of(saving: Size, keystrokes: Size) -> (Int, Bool) {
  (-saving, keystrokes > longest_short_job)
}

fn Drill.rank(self) -> (Int, Bool) { rank_of(@saving, @keystrokes) }

// A candidate, with the route that would be suggested and what the shortcut seems to save in it.
type Prospect { job: Job, route: List<Keystroke>, estimated: Lesson? }

// Its rank if the estimate stands.
fn Prospect.best_rank(self) -> (Int, Bool) { rank_of(@estimated?.saving else 0, @route.size) }

fn Prospect.confirmed_saving(self, goal: Goal) -> Size {
  lesson = @estimated else return 0
  if is_confirmed(lesson, @job, goal.other_keys, @route) { lesson.saving } else { 0 }
}

fn prospect_of(job: Job, goal: Goal) -> Prospect? {
  route = try suggest(job, goal.other_keys, goal.set_aside, max_letters)
  Prospect {
    job,
    route,
    estimated: estimate(goal.shortcut, job, goal.other_keys, route, max_letters),
  }
}

// Those of equal rank stay in the order that they were given.
fn ranked_prospects(jobs: [Job], goal: Goal) -> List<Prospect> {
  claim every prospect in result {
    jobs.has(prospect.job) and prospect_of(prospect.job, goal) == prospect
  }

  claim every job in jobs {
    if prospect_of(job, goal) is some(prospect) { result.has(prospect) }
  }

  var prospects = List<Prospect>()
  for at, job in jobs {
    invariant every done in jobs[..at] {
      if prospect_of(done, goal) is some(prospect) { prospects.has(prospect) }
    }

    if prospect_of(job, goal) is some(prospect) { prospects.push(prospect) }
  }

  prospects.sort_by(prospect => prospect.best_rank())
  prospects
}

// This is 0 unless a review would recommend the shortcut to someone who used all that she knows,
// and none if there's no route to suggest.
fn saving_in(job: Job, goal: Goal) -> Size? {
  prospect = try prospect_of(job, goal)
  prospect.confirmed_saving(goal)
}
