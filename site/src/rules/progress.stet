// What the page remembers about her, and how it chooses her next job.
import json { Json }
import ./credit { made_a_difference }
import ./review { Review }
import ./shortcut { Shortcut }

pub const max_scores = 30

// This shares no factor with the size of any list in memos.stet, so all of their words get a turn.
// With 1, a shortcut would often get the memo that she had just seen in another's job.
const variant_step = 13

// Once she uses this many shortcuts, every fifth job is a proofread.
const shortcuts_to_proofread = 4
const jobs_per_proofread = 5

// With fewer, some shortcut would have to get two jobs running.
const fewest_kept = 2

pub data Tally is Json {
  // These two count jobs.
  used: Size = 0,
  overlooked: Size = 0,
  // How often she has overlooked it since she last used it.
  misses: Size = 0,
  keystrokes_lost: Size = 0,
  // The number and the variant of the latest job that was set for it.
  last_job: Size? = none,
  last_variant: Size? = none,
}

pub table Standing | label: Str {
  keeps_slipping   | "Keeps slipping"
  overlooked       | "Overlooked"
  in_use           | "In use"
  unmet            | "Not met yet"
  set_aside        | "Set aside"
}

fn Tally.standing(self) -> Standing {
  match @misses {
    0 => if @used > 0 { :in_use } else { :unmet }
    1 => :overlooked
    else => :keeps_slipping
  }
}

// A shortcut is counted as overlooked once if the review has a lesson on it, and otherwise never.
// It gains a use and loses its misses just if it made a difference.
spec fn is_tallied(earlier: Tally, now: Tally, review: Review, shortcut: Shortcut) -> Bool {
  opaque
  was_used = made_a_difference(shortcut, review.job, review.keys)
  if review.advice is some(advice)
      and any lesson in advice.lessons { lesson.shortcut == shortcut } {
    now.used == earlier.used
      and now.overlooked == earlier.overlooked + 1
      and now.misses == earlier.misses + 1
      and any lesson in advice.lessons {
        lesson.shortcut == shortcut
          and now.keystrokes_lost == earlier.keystrokes_lost + lesson.saving
      }
  } else {
    now.used == earlier.used + (if was_used { 1 } else { 0 })
      and now.overlooked == earlier.overlooked
      and now.misses == (if was_used { 0 } else { earlier.misses })
      and now.keystrokes_lost == earlier.keystrokes_lost
  }
}

fn Tally.after(self, review: Review, shortcut: Shortcut) -> Tally {
  claim is_tallied(self, result, review, shortcut)

  if review.used.has(shortcut) { return Tally { ..self, used: @used + 1, misses: 0 } }
  lessons = review.lessons()
  lesson = lessons.first_where(it => it.shortcut == shortcut) else return self
  Tally {
    ..self,
    overlooked: @overlooked + 1,
    misses: @misses + 1,
    keystrokes_lost: @keystrokes_lost + lesson.saving,
  }
}

// How many keystrokes a job took her, and how many it needed.
pub data Score is Json { used: Size, needed: Size } where needed <= used

pub data Progress is Json {
  tallies: Map<Shortcut, Tally> = Map(),
  jobs_done: Size = 0,
  recent_scores: List<Score> = [],
  // The job that she has yet to finish, and the shortcut that it's set for.
  job_number: Size = 0,
  focus: Shortcut = :erase_word_left,
  // Whether that job is a proofread, which takes no notice of `focus`.
  is_proofread: Bool = false,
  // How many proofreads she has finished or skipped.
  proofreads: Size = 0,
  set_aside: List<Shortcut> = [],
}
  // She keeps at least two shortcuts, and the job is for one of them.
  where kept_of(set_aside).size >= 2 and not set_aside.has(focus)

fn kept_of(set_aside: [Shortcut]) -> List<Shortcut> {
  claim every shortcut: Shortcut { result.has(shortcut) == not set_aside.has(shortcut) }

  Shortcut.all.filter(shortcut => not set_aside.has(shortcut))
}

// The shortcuts that aren't set aside.
pub fn Progress.kept(self) -> List<Shortcut> { kept_of(@set_aside) }

pub fn Progress.standing(self, shortcut: Shortcut) -> Standing {
  if @set_aside.has(shortcut) { :set_aside } else { @tally(shortcut).standing() }
}

pub fn Progress.tally(self, shortcut: Shortcut) -> Tally { @tallies.get(shortcut) else Tally {} }

// A job is a single change that's set for one shortcut, or else a proofread.
pub type Kind = single_change(Shortcut) | proofread

// A job that's started over on the other keyboard keeps its id, but one that's handed on doesn't.
pub data JobId { number: Size, kind: Kind }

// The job that she has yet to finish.
pub fn Progress.job_due(self) -> JobId {
  kind: Kind = if @is_proofread { :proofread } else { :single_change(@focus) }
  JobId { number: @job_number, kind }
}

// The variant chooses the current job's words. Each shortcut steps through the variants by itself,
// so that its jobs are new however long it waits between them.
pub fn Progress.variant(self) -> Size {
  if @is_proofread { @proofreads } else { @focus_variant() }
}

fn Progress.focus_variant(self) -> Size {
  if @tally(@focus).last_variant is some(last) { last + variant_step } else { @job_number }
}

// The shortcuts that she has used, and hasn't overlooked since or set aside.
pub fn Progress.known(self) -> List<Shortcut> {
  claim every shortcut: Shortcut {
    result.has(shortcut)
      == (@tally(shortcut).used > 0
        and @tally(shortcut).misses == 0
        and not @set_aside.has(shortcut))
  }

  Shortcut.all.filter(shortcut => @standing(shortcut) == :in_use)
}

pub fn Progress.can_put_aside(self, shortcut: Shortcut) -> Bool {
  not @set_aside.has(shortcut) and @kept().size > fewest_kept
}

// Does nothing if it's one of her last two. If the current job was for it, that goes to the next
// shortcut in turn, under the same number.
pub fn Progress.put_aside(edit self, shortcut: Shortcut) {
  claim identical(self, Progress { ..old self, set_aside: @set_aside, focus: @focus })
  claim if (old @kept()).size > 2 {
    every other: Shortcut {
      @set_aside.has(other) == (other == shortcut or (old @set_aside).has(other))
    }
  } else {
    @set_aside == old @set_aside
  }

  claim if @set_aside.has(old @focus) {
    @has_fair_focus((old self).previous_turn())
  } else {
    @focus == old @focus
  }

  if not @can_put_aside(shortcut) { return }
  set_aside = @set_aside + [shortcut]
  focus = if @focus == shortcut { @next_focus(set_aside, @previous_turn()) } else { @focus }
  self = Progress { ..self, set_aside, focus }
}

pub fn Progress.bring_back(edit self, shortcut: Shortcut) {
  claim identical(self, Progress { ..old self, set_aside: @set_aside })
  claim every other: Shortcut {
    @set_aside.has(other) == (other != shortcut and (old @set_aside).has(other))
  }

  @set_aside.retain(other => other != shortcut)
}

// The shortcut that had the job before this one, unless that was a proofread.
fn Progress.previous_turn(self) -> Shortcut? {
  Shortcut.all.first_where(it => @tally(it).last_job is some(last) and last + 1 == @job_number)
}

// Makes the current job one of this kind. Another tab may just have set its shortcut aside, and
// then the job stays as it is.
pub fn Progress.ask_for(edit self, kind: Kind) {
  // The job that it replaces gives up its number, and costs no shortcut its turn and no memo.
  claim identical(self, Progress { ..old self, focus: @focus, is_proofread: @is_proofread })
  claim match kind {
    :single_change(shortcut) =>
      @set_aside.has(shortcut) or (@focus == shortcut and not @is_proofread)
    :proofread => @is_proofread
  }

  if kind is :single_change(shortcut) {
    if @set_aside.has(shortcut) { return }
    @focus = shortcut
  }

  @is_proofread = kind == :proofread
}

// Returns false, and counts nothing, if that job has already been finished or skipped.
pub fn Progress.finish(edit self, job_number: Size, review: Review) -> Bool {
  proved require review.set_aside == @set_aside
  claim result == (job_number == old @job_number)
  claim if result { @job_number == job_number + 1 } else { identical(self, old self) }
  claim if result {
    @jobs_done == old @jobs_done + 1 and @follows(old self, review.job.is_proofread())
  }

  claim if result {
    every shortcut: Shortcut {
      is_tallied((old self).tally(shortcut), @tally(shortcut), review, shortcut)
    }
  }

  // A shortcut that's set aside is never overlooked.
  claim every shortcut in old @set_aside {
    @tally(shortcut).overlooked == (old self).tally(shortcut).overlooked
      and @tally(shortcut).misses <= (old self).tally(shortcut).misses
  }

  if job_number != @job_number { return false }
  @record(review)
  @advance(review.job.is_proofread())
  true
}

fn Progress.record(edit self, review: Review) {
  claim @jobs_done == old @jobs_done + 1 and @set_aside == old @set_aside
  claim every shortcut: Shortcut {
    is_tallied((old self).tally(shortcut), @tally(shortcut), review, shortcut)
      and @tally(shortcut).last_job == (old self).tally(shortcut).last_job
  }

  var tallies = Map<Shortcut, Tally>()
  for at, shortcut in Shortcut.all {
    invariant every done in Shortcut.all[..at] {
      tallies.get(done) is some(now)
        and is_tallied(@tally(done), now, review, done)
        and now.last_job == @tally(done).last_job
    }

    tallies[shortcut] = @tally(shortcut).after(review, shortcut)
  }

  @tallies = tallies
  @jobs_done += 1
  @recent_scores.push(Score { used: review.keys.size, needed: review.fewest_keystrokes() })
  @recent_scores = @recent_scores.last_items(max_scores).list()
}

// Does nothing if that job has already been finished or skipped. Another tab may have set the other
// kind of job under the same number, and then it's this one that says whether it was a proofread.
pub fn Progress.skip(edit self, job: JobId) {
  claim @counts_the_same_as(old self)
  claim if job.number == old @job_number {
    @job_number == job.number + 1 and @follows(old self, job.kind == :proofread)
  } else {
    identical(self, old self)
  }

  if job.number == @job_number { @advance(job.kind == :proofread) }
}

spec fn Progress.counts_the_same_as(self, earlier: Progress) -> Bool {
  @jobs_done == earlier.jobs_done
    and @recent_scores == earlier.recent_scores
    and every shortcut: Shortcut {
      @tally(shortcut) == Tally {
        ..earlier.tally(shortcut),
        last_job: @tally(shortcut).last_job,
        last_variant: @tally(shortcut).last_variant,
      }
    }
}

// Whether the next job was chosen by the rules. A proofread was no shortcut's turn.
spec fn Progress.follows(self, earlier: Progress, was_proofread: Bool) -> Bool {
  turn = if was_proofread { none } else { some(earlier.focus) }
  @has_fair_focus(turn)
    and @set_aside == earlier.set_aside
    and @has_noted_job(earlier, turn)
    and @is_proofread == ((@job_number + 1) % 5 == 0 and @known().size >= 4 and not was_proofread)
    and @proofreads
      == earlier.proofreads + if was_proofread or earlier.is_proofread { 1 } else { 0 }
}

// The shortcut whose turn has just ended starts waiting afresh, and the others go on waiting.
spec fn Progress.has_noted_job(self, earlier: Progress, turn: Shortcut?) -> Bool {
  every shortcut: Shortcut {
    if shortcut == turn {
      @tally(shortcut).last_job == earlier.job_number
    } else {
      @tally(shortcut).last_job == earlier.tally(shortcut).last_job
    }
  }
}

// No shortcut gets two jobs running. Of the others that she keeps, none is more urgent than the one
// in focus, or as urgent and kept waiting for longer.
spec fn Progress.has_fair_focus(self, previous: Shortcut?) -> Bool {
  @focus != previous and every other: Shortcut {
    other == previous
      or @set_aside.has(other)
      or goes_before(@tally(@focus), @tally(other), @job_number)
  }
}

spec fn goes_before(chosen: Tally, other: Tally, job_number: Int) -> Bool {
  opaque
  if job_number % 3 != 0 and min(chosen.misses, 2) != min(other.misses, 2) {
    chosen.misses > other.misses
  } else {
    (chosen.last_job else -1) <= (other.last_job else -1)
  }
}

fn Progress.advance(edit self, was_proofread: Bool) {
  claim @counts_the_same_as(old self) and @follows(old self, was_proofread)

  turn = if was_proofread { none } else { some(@focus) }
  if not was_proofread {
    @tallies[@focus] = Tally {
      ..@tally(@focus),
      last_job: @job_number,
      last_variant: @focus_variant(),
    }
  }

  // She has seen its memo, whichever tab had it.
  if was_proofread or @is_proofread { @proofreads += 1 }
  @job_number += 1
  @focus = @next_focus(@set_aside, turn)
  @is_proofread = not was_proofread
    and (@job_number + 1) % jobs_per_proofread == 0
    and @known().size >= shortcuts_to_proofread
}

fn Progress.next_focus(self, set_aside: [Shortcut], previous: Shortcut?) -> Shortcut {
  claim result != previous and not set_aside.has(result) and every other: Shortcut {
    other == previous
      or set_aside.has(other)
      or goes_before(@tally(result), @tally(other), @job_number)
  }

  @most_due(kept_of(set_aside).filter(shortcut => shortcut != previous))
}

// Two jobs in every three bring back what she has overlooked. The third goes round all the
// shortcuts, so that one which she can't or won't use doesn't keep her from meeting the rest.
fn Progress.most_due(self, others: [Shortcut]) -> Shortcut {
  claim others.has(result)
  claim every other in others { goes_before(@tally(result), @tally(other), @job_number) }

  slipping = others.filter(shortcut => @tally(shortcut).standing() == :keeps_slipping)
  overlooked = others.filter(shortcut => @tally(shortcut).standing() == :overlooked)
  missed = if slipping.is_empty() { overlooked } else { slipping }
  @longest_waiting(if missed.is_empty() or @job_number % 3 == 0 { others } else { missed })
}

fn Progress.longest_waiting(self, shortcuts: [Shortcut]) -> Shortcut {
  claim shortcuts.has(result)

  shortcuts.min_by(shortcut => @tally(shortcut).last_job else -1)
    else panic("there's none to choose")
}
