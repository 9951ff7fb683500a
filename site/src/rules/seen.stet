// The buffers that a search has reached on each leg. Most of them differ from the start of their
// leg in their cursor alone, and it's several times quicker not to copy, hash or keep their text.
import ./buffer { Buffer, Cursor }
import ./job { Job }
import ./keys { Keyboard, Keystroke }
import ./leg { Leg, legs_of }

pub type Seen {
  pub readonly legs: List<Leg>,
  pub readonly keyboard: Keyboard,
  cursors: Set<(Size, Cursor)> = Set(),
  edited: Map<(Size, Int, Int), List<Buffer>> = Map(),
}

pub fn Seen.new(job: Job) -> Seen {
  claim result.is_for(job)
  claim every leg: Size {
    every buffer: Buffer {
      result.has(leg, buffer) == (leg == 0 and buffer == job.start)
    }
  }

  first: (Size, Cursor) = (0, job.start.cursor())
  Seen { legs: legs_of(job), keyboard: job.start.keyboard, cursors: Set.of([first]) }
}

pub spec fn Seen.is_for(self, job: Job) -> Bool {
  @legs == legs_of(job) and @keyboard == job.start.keyboard
}

pub spec fn Seen.is_unedited(self, leg: Size, buffer: Buffer) -> Bool {
  leg < @legs.size and buffer.text == @legs[leg].from and buffer.keyboard == @keyboard
}

pub spec fn Seen.has(self, leg: Size, buffer: Buffer) -> Bool {
  opaque
  (@is_unedited(leg, buffer) and @cursors.has((leg, buffer.cursor())))
    or (@edited.get((leg, buffer.caret, buffer.text.size)) is some(alike) and alike.has(buffer))
}

// Adds where this key leads. Returns that too, or none if it's known to have been seen before.
pub fn Seen.follow(edit self, leg: Size, buffer: Buffer, key: Keystroke) -> Buffer? {
  proved require if key.is_travel() { @is_unedited(leg, buffer) }
  spec reached = buffer.after(key)
  claim @legs == old @legs and @keyboard == old @keyboard
  claim if result is some(found) { found == reached } else { (old self).has(leg, reached) }
  claim every number: Size {
    every other: Buffer {
      @has(number, other) == ((number == leg and other == reached) or (old self).has(number, other))
    }
  }

  if key.is_travel() {
    cursor = buffer.cursor_after(key)
    return if @cursors.add((leg, cursor)) { buffer.at(cursor) } else { none }
  }

  next = buffer.after(key)
  edit alike = @edited.get_or_insert((leg, next.caret, next.text.size), [])
  if alike.has(next) { return none }
  alike.push(next)
  next
}
