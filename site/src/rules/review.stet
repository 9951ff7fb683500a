// The verdict on a finished job. Only this file can make one, and the page shows and counts no
// other.
import ./advice { Advice, Lesson, advise, is_fair }
import ./correction { Correction }
import ./credit { made_a_difference }
import ./direct { has_direct_route, needs_at_least }
import ./exhaustive { is_solution }
import ./job { Attempt, Job }
import ./keys { Keystroke }
import ./order { in_order_of, keeps_order, spent_on_each }
import ./shortcut { Shortcut, plain_keys, shortcuts_in }
import ./toolkit { all_but, full_toolkit }

pub type Review {
  // A proofread's corrections are listed in her order, so that's the order of every direct route.
  pub readonly job: Job,
  pub readonly keys: List<Keystroke>,
  // The shortcuts that were set aside when the job ended.
  pub readonly set_aside: List<Shortcut>,
  pub readonly advice: Advice?,
  pub readonly used: List<Shortcut>,
}
  // The brief's three promises come first. Only keys that produce exactly the target text complete
  // the job, and Review.of claims that any such keys do.
  claim @job.is_done_by(@keys)
  // A suggested route always produces that same text, in fewer keystrokes than she used.
  claim if @advice is some(advice) {
    @job.is_done_by(advice.route) and advice.route.size < @keys.size
  }
  // A shortcut is never counted as overlooked where it would have saved nothing. Beyond six
  // keystrokes, only direct routes and her own are ruled out, by has_exact_savings.
  claim if @advice is some(advice) {
    every lesson in advice.lessons {
      every rival: List<Keystroke> {
        if does_without(rival, lesson.shortcut, @job, @keys, advice.route)
            and not rival.has(:paste) {
          rival.size > min(advice.route.size, 6)
        }
      }
    }
  }
  // The rest are the page's own rules. No direct route beats the suggestion, or her own if there's
  // none, without a shortcut that's set aside.
  claim needs_at_least(@job, full_toolkit(@keys, @set_aside), @advice?.route.size else @keys.size)
  // A shortcut counts as used just if she pressed it and it made a difference.
  claim every shortcut: Shortcut {
    @used.has(shortcut) == made_a_difference(shortcut, @job, @keys)
  }
  // A proofread's corrections are listed in her order, and the suggestion makes them in it.
  claim keeps_order(@job, @keys) and if @advice is some(advice) { keeps_order(@job, advice.route) }
  // Each of these is defined below.
  claim if @advice is some(advice) { has_exact_savings(advice, @job, @keys) }
  claim if @advice is some(advice) { misses_no_lesson(advice, @job, @keys) }
  claim if @advice is some(advice) and @job.is_proofread() { saves_three_each(advice, @job, @keys) }
  claim if @advice is some(advice) { leaves_out(advice, @set_aside) }

// Each lesson is on a shortcut that the suggestion uses and she didn't press. Its saving is exactly
// how much longer the best way without it is, among direct routes and her own.
spec fn has_exact_savings(advice: Advice, job: Job, hers: [Keystroke]) -> Bool {
  every lesson in advice.lessons {
    others = all_but(lesson.shortcut, hers, advice.route)
    is_fair(lesson, job, hers, advice.route)
      and is_best_way(advice.route.size + lesson.saving, job, others, hers)
  }
}

// A shortcut that she didn't press always gets its lesson, unless it would have saved nothing, or
// less than three in a proofread.
spec fn misses_no_lesson(advice: Advice, job: Job, hers: [Keystroke]) -> Bool {
  every shortcut: Shortcut {
    hers.has(shortcut.keystroke)
      or (any lesson in advice.lessons { lesson.shortcut == shortcut })
      or any rival: List<Keystroke> {
        does_without(rival, shortcut, job, hers, advice.route)
          and rival.size <= advice.route.size + if job.is_proofread() { 2 } else { 0 }
      }
  }
}

// Doing without a lesson's shortcut costs three keystrokes or more, even by a roundabout route of
// up to six.
spec fn saves_three_each(advice: Advice, job: Job, hers: [Keystroke]) -> Bool {
  every lesson in advice.lessons {
    lesson.saving >= 3 and every rival: List<Keystroke> {
      if does_without(rival, lesson.shortcut, job, hers, advice.route) and not rival.has(:paste) {
        rival.size > 6 or rival.size >= advice.route.size + 3
      }
    }
  }
}

// A shortcut that's set aside is never suggested or overlooked.
spec fn leaves_out(advice: Advice, set_aside: [Shortcut]) -> Bool {
  every shortcut in set_aside {
    not advice.route.has(shortcut.keystroke)
      and every lesson in advice.lessons { lesson.shortcut != shortcut }
  }
}

// Whether a rival route does the job without this shortcut. It may go any way at all, and has
// letters, plain keys, her own keys and the suggestion's other keys to do it with.
spec fn does_without(
  rival: [Keystroke],
  shortcut: Shortcut,
  job: Job,
  hers: [Keystroke],
  suggested: [Keystroke],
) -> Bool {
  claim if not rival.has(:paste) {
    result == is_solution(job, all_but(shortcut, hers, suggested), rival)
  }

  job.is_done_by(rival) and not rival.has(shortcut.keystroke) and every key in rival {
    key is :letter(_) or plain_keys.has(key) or hers.has(key) or suggested.has(key)
  }
}

// Whether the shortest of her own route and the direct ones with this toolkit has `count`
// keystrokes.
spec fn is_best_way(count: Int, job: Job, toolkit: [Keystroke], hers: [Keystroke]) -> Bool {
  count <= hers.size
    and needs_at_least(job, toolkit, count)
    and (count == hers.size or has_direct_route(job, toolkit, count))
}

pub fn Review.of(attempt: Attempt, set_aside: [Shortcut]) -> Review? {
  // Any keys that produce exactly the target text complete the job, and no others do.
  claim (result is not none) == attempt.job.is_done_by(attempt.keys)
  claim if result is some(review) {
    review.keys == attempt.keys
      and review.set_aside == set_aside
      and review.job == Job { ..attempt.job, corrections: review.job.corrections }
      and is_permutation(review.job.corrections, attempt.job.corrections)
  }

  if not attempt.is_done() { return none }
  job = in_order_of(attempt.job, attempt.keys)
  advice = advise(job, attempt.keys, set_aside, attempt.keys.size)

  // A shortcut that isn't in the suggestion needs no lesson, since the suggestion does without it.
  prove if advice is some(found) {
    every shortcut: Shortcut {
      found.route.has(shortcut.keystroke)
        or does_without(found.route, shortcut, job, attempt.keys, found.route)
    }
  }

  used = Shortcut.all.filter(shortcut => made_a_difference(shortcut, job, attempt.keys))
  Review { job, keys: attempt.keys, set_aside, advice, used }
}

// The shortcuts that she pressed, but that made no difference.
pub fn Review.wasted(self) -> List<Shortcut> {
  claim every shortcut: Shortcut {
    result.has(shortcut)
      == (@keys.has(shortcut.keystroke) and not made_a_difference(shortcut, @job, @keys))
  }

  shortcuts_in(@keys).filter(shortcut => not @used.has(shortcut))
}

// The shortcuts that she overlooked, with the most valuable first.
pub fn Review.lessons(self) -> List<Lesson> { @advice?.lessons else [] }

pub fn Review.fewest_keystrokes(self) -> Size { @advice?.route.size else @keys.size }

// The keystrokes that she spent on a correction, and those that the suggestion does.
pub data Split { correction: Correction, hers: Int, suggested: Int? }

// A proofread's corrections, in her order.
pub fn Review.splits(self) -> List<Split> {
  claim result.map(split => split.correction) == @job.corrections
  claim every split in result { (split.suggested is none) == (@advice is none) }
  claim every split in result { split.hers >= 0 and (split.suggested else 0) >= 0 }

  // They add up to the total, both hers and the suggestion's.
  claim if @job.is_proofread() { result.sum(split => split.hers) == @keys.size }
  claim if @job.is_proofread() and @advice is some(advice) {
    result.sum(split => split.suggested else 0) == advice.route.size
  }

  hers = spent_on_each(@job, @keys)
  suggested = @advice.map(advice => spent_on_each(@job, advice.route))
  List.filled_by(hers.size, at => Split {
    correction: @job.corrections[at],
    hers: hers[at],
    suggested: suggested.map(spent => spent[at]),
  })
}
