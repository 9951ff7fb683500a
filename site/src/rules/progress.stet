// What the page remembers about her, and how a finished job is counted. schedule.stet chooses the
// next.
import json { Json }
import ./credit { made_a_difference }
import ./review { Review }
import ./shortcut { Shortcut }

part schedule

pub const max_scores = 30

pub data Tally is Json {
  // These two count jobs.
  used: Size = 0,
  overlooked: Size = 0,
  // How often she has overlooked it since she last used it.
  misses: Size = 0,
  keystrokes_lost: Size = 0,
  // The number and the variant of the latest job that was set for it.
  last_job: Size? = none,
  last_variant: Size? = none,
}

pub table Standing | label: Str {
  keeps_slipping   | "Keeps slipping"
  overlooked       | "Overlooked"
  in_use           | "In use"
  unmet            | "Not met yet"
  set_aside        | "Set aside"
}

// A shortcut is counted as overlooked once if the review has a lesson on it, and otherwise never.
// It gains a use and loses its misses just if it made a difference.
spec fn is_tallied(earlier: Tally, now: Tally, review: Review, shortcut: Shortcut) -> Bool {
  opaque
  was_used = made_a_difference(shortcut, review.job, review.keys)
  if review.advice is some(advice)
      and any lesson in advice.lessons { lesson.shortcut == shortcut } {
    now.used == earlier.used
      and now.overlooked == earlier.overlooked + 1
      and now.misses == earlier.misses + 1
      and any lesson in advice.lessons {
        lesson.shortcut == shortcut
          and now.keystrokes_lost == earlier.keystrokes_lost + lesson.saving
      }
  } else {
    now.used == earlier.used + (if was_used { 1 } else { 0 })
      and now.overlooked == earlier.overlooked
      and now.misses == (if was_used { 0 } else { earlier.misses })
      and now.keystrokes_lost == earlier.keystrokes_lost
  }
}

fn Tally.after(self, review: Review, shortcut: Shortcut) -> Tally {
  claim is_tallied(self, result, review, shortcut)

  if review.used.has(shortcut) { return Tally { ..self, used: @used + 1, misses: 0 } }
  lessons = review.lessons()
  lesson = lessons.first_where(it => it.shortcut == shortcut) else return self
  Tally {
    ..self,
    overlooked: @overlooked + 1,
    misses: @misses + 1,
    keystrokes_lost: @keystrokes_lost + lesson.saving,
  }
}

// How many keystrokes a job took her, and how many it needed.
pub data Score is Json { used: Size, needed: Size } where needed <= used

pub data Progress is Json {
  tallies: Map<Shortcut, Tally> = Map(),
  jobs_done: Size = 0,
  recent_scores: List<Score> = [],
  // The job that she has yet to finish, and the shortcut that it's set for.
  job_number: Size = 0,
  focus: Shortcut = :erase_word_left,
  // Whether that job is a proofread, which takes no notice of `focus`.
  is_proofread: Bool = false,
  // How many proofreads she has finished or skipped.
  proofreads: Size = 0,
  set_aside: List<Shortcut> = [],
}
  // She keeps at least two shortcuts, and the job is for one of them.
  where kept_of(set_aside).size >= 2 and not set_aside.has(focus)

fn kept_of(set_aside: [Shortcut]) -> List<Shortcut> {
  claim every shortcut: Shortcut { result.has(shortcut) == not set_aside.has(shortcut) }

  Shortcut.all.filter(shortcut => not set_aside.has(shortcut))
}

// The shortcuts that aren't set aside.
pub fn Progress.kept(self) -> List<Shortcut> { kept_of(@set_aside) }

pub fn Progress.standing(self, shortcut: Shortcut) -> Standing {
  if @set_aside.has(shortcut) { return :set_aside }
  tally = @tally(shortcut)
  match tally.misses {
    0 => if tally.used > 0 { :in_use } else { :unmet }
    1 => :overlooked
    else => :keeps_slipping
  }
}

pub fn Progress.tally(self, shortcut: Shortcut) -> Tally { @tallies.get(shortcut) else Tally {} }

// The shortcuts that she has used, and hasn't overlooked since or set aside.
pub fn Progress.known(self) -> List<Shortcut> {
  claim every shortcut: Shortcut {
    result.has(shortcut)
      == (@tally(shortcut).used > 0
        and @tally(shortcut).misses == 0
        and not @set_aside.has(shortcut))
  }

  Shortcut.all.filter(shortcut => @standing(shortcut) == :in_use)
}

// Returns false, and counts nothing, if that job has already been finished or skipped.
pub fn Progress.finish(edit self, job_number: Size, review: Review) -> Bool {
  proved require review.set_aside == @set_aside
  claim result == (job_number == old @job_number)
  claim if result { @job_number == job_number + 1 } else { identical(self, old self) }
  claim if result {
    @jobs_done == old @jobs_done + 1 and @follows(old self, review.job.is_proofread())
  }

  claim if result {
    every shortcut: Shortcut {
      is_tallied((old self).tally(shortcut), @tally(shortcut), review, shortcut)
    }
  }

  // A shortcut that's set aside is never overlooked.
  claim every shortcut in old @set_aside {
    @tally(shortcut).overlooked == (old self).tally(shortcut).overlooked
      and @tally(shortcut).misses <= (old self).tally(shortcut).misses
  }

  if job_number != @job_number { return false }
  @record(review)
  @advance(review.job.is_proofread())
  true
}

fn Progress.record(edit self, review: Review) {
  claim @jobs_done == old @jobs_done + 1 and @set_aside == old @set_aside
  claim every shortcut: Shortcut {
    is_tallied((old self).tally(shortcut), @tally(shortcut), review, shortcut)
      and @tally(shortcut).last_job == (old self).tally(shortcut).last_job
  }

  var tallies = Map<Shortcut, Tally>()
  for at, shortcut in Shortcut.all {
    invariant every done in Shortcut.all[..at] {
      tallies.get(done) is some(now)
        and is_tallied(@tally(done), now, review, done)
        and now.last_job == @tally(done).last_job
    }

    tallies[shortcut] = @tally(shortcut).after(review, shortcut)
  }

  @tallies = tallies
  @jobs_done += 1
  @recent_scores.push(Score { used: review.keys.size, needed: review.fewest_keystrokes() })
  @recent_scores = @recent_scores.last_items(max_scores).list()
}
