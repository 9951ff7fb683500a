// The buffers that a search has reached on each leg. Most of them differ from the start of their
// leg in their cursor alone, and it's several times quicker not to copy, hash or keep their text.
import ./buffer { Buffer, Cursor }
import ./direct
import ./job { Job }
import ./keys { Keyboard, Keystroke }
import ./leg { Leg, are_linked, next_leg }

pub type Seen {
  pub readonly legs: List<Leg>,
  pub readonly keyboard: Keyboard,
  cursors: Set<(Size, Cursor)> = Set(),
  edited: Map<(Size, Int, Int), List<Buffer>> = Map(),
}
  claim are_linked(@legs)

pub fn Seen.new(job: Job) -> Seen {
  claim result.is_for(job)
  claim every leg: Size {
    every buffer: Buffer {
      result.has(leg, buffer) == (leg == 0 and buffer == job.start)
    }
  }

  first: (Size, Cursor) = (0, job.start.cursor())
  Seen { legs: job.legs(), keyboard: job.start.keyboard, cursors: Set.of([first]) }
}

pub spec fn Seen.is_for(self, job: Job) -> Bool {
  @legs == job.legs() and @keyboard == job.start.keyboard
}

pub spec fn Seen.is_unedited(self, leg: Size, buffer: Buffer) -> Bool {
  leg < @legs.size and buffer.text == @legs[leg].from and buffer.keyboard == @keyboard
}

pub spec fn Seen.has(self, leg: Size, buffer: Buffer) -> Bool {
  opaque
  (@is_unedited(leg, buffer) and @cursors.has((leg, buffer.cursor())))
    or (@edited.get((leg, buffer.caret, buffer.text.size)) is some(alike) and alike.has(buffer))
}

// Whether the job can be finished within `budget` keystrokes from some buffer that it has.
pub spec fn Seen.can_finish(self, toolkit: [Keystroke], budget: Int) -> Bool {
  any leg: Size {
    any buffer: Buffer {
      @has(leg, buffer) and direct.can_finish(@legs, toolkit, leg, buffer, budget)
    }
  }
}

// Whether it has had the caret here, with nothing selected, before this leg's first edit.
pub fn Seen.has_stood_at(self, leg: Size, caret: Int) -> Bool {
  claim every buffer: Buffer {
    if result
        and @is_unedited(leg, buffer)
        and buffer.cursor() == Cursor { caret, anchor: caret, wanted_column: none } {
      @has(leg, buffer)
    }
  }

  @cursors.has((leg, Cursor { caret, anchor: caret, wanted_column: none }))
}

// Adds the leg and the buffer that this key leads to. Returns them too, or none if they're known to
// have been seen before.
pub fn Seen.follow(edit self, leg: Size, buffer: Buffer, key: Keystroke) -> (Size, Buffer)? {
  proved require leg < @legs.size and buffer.keyboard == @keyboard
  proved require if key.is_travel() { @is_unedited(leg, buffer) }
  spec reached = (next_leg(old @legs, leg, buffer.after(key).text), buffer.after(key))
  claim @legs == old @legs and @keyboard == old @keyboard
  claim if result is some(found) { found == reached } else { (old self).has(reached.0, reached.1) }
  claim every number: Size {
    every other: Buffer {
      @has(number, other) == ((number, other) == reached or (old self).has(number, other))
    }
  }

  if key.is_travel() {
    cursor = buffer.cursor_after(key)
    return if @cursors.add((leg, cursor)) { (leg, buffer.at(cursor)) } else { none }
  }

  next = buffer.after(key)
  if next_leg(@legs, leg, next.text) != leg {
    return if @cursors.add((leg + 1, next.cursor())) { (leg + 1, next) } else { none }
  }

  edit alike = @edited.get_or_insert((leg, next.caret, next.text.size), [])
  if alike.has(next) { return none }
  alike.push(next)
  (leg, next)
}
