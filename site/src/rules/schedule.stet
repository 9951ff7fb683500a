// Chooses her next job: its kind, its shortcut and its variant. Nothing here changes a count.
part of progress

// This shares no factor with the size of any list in memos.stet, so all of their words get a turn.
// With 1, a shortcut would often get the memo that she had just seen in another's job.
const variant_step = 13

// Once she uses this many shortcuts, every fifth job is a proofread.
const shortcuts_to_proofread = 4
const jobs_per_proofread = 5

// The tour goes round all the shortcuts that she keeps, so that one which she can't or won't use
// doesn't stop her meeting the rest. One job in this many is a stop on it.
const jobs_per_tour_stop = 3

// With fewer, some shortcut would have to get two jobs running.
const fewest_kept = 2

// A job is a single change that's set for one shortcut, or else a proofread.
pub type Kind = single_change(Shortcut) | proofread

// A job that's started over on the other keyboard keeps its id, but one that's handed on doesn't.
pub data JobId { number: Size, kind: Kind }

// The job that she has yet to finish.
pub fn Progress.job_due(self) -> JobId {
  kind: Kind = if @is_proofread { :proofread } else { :single_change(@focus) }
  JobId { number: @job_number, kind }
}

// The variant chooses the current job's words. Each shortcut steps through the variants by itself,
// so that its jobs are new however long it waits between them.
pub fn Progress.variant(self) -> Size {
  if @is_proofread { @proofreads } else { @focus_variant() }
}

fn Progress.focus_variant(self) -> Size {
  if @tally(@focus).last_variant is some(last) { last + variant_step } else { @job_number }
}

// Makes the current job one of this kind. Another tab may just have set its shortcut aside, and
// then the job stays as it is.
pub fn Progress.ask_for(edit self, kind: Kind) {
  // The job that it replaces gives up its number, and costs no shortcut its turn and no memo.
  claim identical(self, Progress { ..old self, focus: @focus, is_proofread: @is_proofread })
  claim match kind {
    :single_change(shortcut) =>
      @set_aside.has(shortcut) or (@focus == shortcut and not @is_proofread)
    :proofread => @is_proofread
  }

  if kind is :single_change(shortcut) {
    if @set_aside.has(shortcut) { return }
    @focus = shortcut
  }

  @is_proofread = kind == :proofread
}

// Does nothing if that job has already been finished or skipped. Another tab may have set the other
// kind of job under the same number, and then it's this one that says whether it was a proofread.
pub fn Progress.skip(edit self, job: JobId) {
  claim @counts_the_same_as(old self)
  claim if job.number == old @job_number {
    @job_number == job.number + 1 and @follows(old self, job.kind == :proofread)
  } else {
    identical(self, old self)
  }

  if job.number == @job_number { @advance(job.kind == :proofread) }
}

pub fn Progress.can_set_aside(self, shortcut: Shortcut) -> Bool {
  not @set_aside.has(shortcut) and @kept().size > fewest_kept
}

// Does nothing if it's one of her last two. If the current job was for it, that goes to the next
// shortcut in turn, under the same number.
pub fn Progress.set_shortcut_aside(edit self, shortcut: Shortcut) {
  claim identical(self, Progress { ..old self, set_aside: @set_aside, focus: @focus })
  claim if (old @kept()).size > 2 {
    every other: Shortcut {
      @set_aside.has(other) == (other == shortcut or (old @set_aside).has(other))
    }
  } else {
    @set_aside == old @set_aside
  }

  claim if @set_aside.has(old @focus) {
    @has_fair_focus((old self).previous_turn())
  } else {
    @focus == old @focus
  }

  if not @can_set_aside(shortcut) { return }
  if @focus == shortcut { @focus = @next_focus(@previous_turn(), leaving: shortcut) }
  @set_aside.push(shortcut)
}

pub fn Progress.bring_back(edit self, shortcut: Shortcut) {
  claim identical(self, Progress { ..old self, set_aside: @set_aside })
  claim every other: Shortcut {
    @set_aside.has(other) == (other != shortcut and (old @set_aside).has(other))
  }

  @set_aside.retain(other => other != shortcut)
}

// The shortcut that had the job before this one, unless that was a proofread.
fn Progress.previous_turn(self) -> Shortcut? {
  Shortcut.all.first_where(it => @tally(it).last_job is some(last) and last + 1 == @job_number)
}

fn Progress.advance(edit self, was_proofread: Bool) {
  claim @counts_the_same_as(old self) and @follows(old self, was_proofread)

  turn = if was_proofread { none } else { some(@focus) }
  if not was_proofread {
    @tallies[@focus] = Tally {
      ..@tally(@focus),
      last_job: @job_number,
      last_variant: @focus_variant(),
    }
  }

  // She has seen its memo, whichever tab had it.
  if was_proofread or @is_proofread { @proofreads += 1 }
  @job_number += 1
  @focus = @next_focus(turn)
  @is_proofread = not was_proofread
    and (@job_number + 1) % jobs_per_proofread == 0
    and @known().size >= shortcuts_to_proofread
}

// `leaving` is a shortcut that she's about to set aside.
fn Progress.next_focus(self, previous: Shortcut?, leaving: Shortcut? = none) -> Shortcut {
  claim result != previous and result != leaving and not @set_aside.has(result)
  claim every other: Shortcut {
    other == previous
      or other == leaving
      or @set_aside.has(other)
      or goes_before(@tally(result), @tally(other), @job_number)
  }

  @most_due(@kept().filter(shortcut => shortcut != previous and shortcut != leaving))
}

// A job brings back what she has overlooked, unless there's nothing or it's a stop on the tour.
fn Progress.most_due(self, others: [Shortcut]) -> Shortcut {
  proved require every other in others { not @set_aside.has(other) }
  claim others.has(result)
  claim every other in others { goes_before(@tally(result), @tally(other), @job_number) }

  slipping = others.filter(shortcut => @standing(shortcut) == :keeps_slipping)
  overlooked = others.filter(shortcut => @standing(shortcut) == :overlooked)
  missed = if slipping.is_empty() { overlooked } else { slipping }
  is_touring = missed.is_empty() or @job_number % jobs_per_tour_stop == 0
  @longest_waiting(if is_touring { others } else { missed })
}

fn Progress.longest_waiting(self, shortcuts: [Shortcut]) -> Shortcut {
  claim shortcuts.has(result)

  shortcuts.min_by(shortcut => @tally(shortcut).last_job else -1)
    else panic("there's none to choose")
}

// The rest of this file is the terms that the claims are in.

spec fn Progress.counts_the_same_as(self, earlier: Progress) -> Bool {
  @jobs_done == earlier.jobs_done
    and @recent_scores == earlier.recent_scores
    and every shortcut: Shortcut {
      @tally(shortcut) == Tally {
        ..earlier.tally(shortcut),
        last_job: @tally(shortcut).last_job,
        last_variant: @tally(shortcut).last_variant,
      }
    }
}

// Whether the next job was chosen by the rules. A proofread was no shortcut's turn.
spec fn Progress.follows(self, earlier: Progress, was_proofread: Bool) -> Bool {
  turn = if was_proofread { none } else { some(earlier.focus) }
  @has_fair_focus(turn)
    and @set_aside == earlier.set_aside
    and @has_noted_job(earlier, turn)
    and @is_proofread == ((@job_number + 1) % 5 == 0 and @known().size >= 4 and not was_proofread)
    and @proofreads
      == earlier.proofreads + if was_proofread or earlier.is_proofread { 1 } else { 0 }
}

// The shortcut whose turn has just ended starts waiting afresh, and the others go on waiting.
spec fn Progress.has_noted_job(self, earlier: Progress, turn: Shortcut?) -> Bool {
  every shortcut: Shortcut {
    if shortcut == turn {
      @tally(shortcut).last_job == earlier.job_number
    } else {
      @tally(shortcut).last_job == earlier.tally(shortcut).last_job
    }
  }
}

// No shortcut gets two jobs running. Of the others that she keeps, none is more urgent than the one
// in focus, or as urgent and kept waiting for longer.
spec fn Progress.has_fair_focus(self, previous: Shortcut?) -> Bool {
  @focus != previous and every other: Shortcut {
    other == previous
      or @set_aside.has(other)
      or goes_before(@tally(@focus), @tally(other), @job_number)
  }
}

spec fn goes_before(chosen: Tally, other: Tally, job_number: Int) -> Bool {
  opaque
  if job_number % 3 != 0 and min(chosen.misses, 2) != min(other.misses, 2) {
    chosen.misses > other.misses
  } else {
    (chosen.last_job else -1) <= (other.last_job else -1)
  }
}
