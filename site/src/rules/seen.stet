// The buffers that a search has reached. Most of them differ from its start in their cursor alone,
// and it's several times quicker not to copy, hash or keep the text of those.
import ./buffer { Buffer, Cursor }
import ./keys { Keystroke }

pub type Seen {
  pub readonly start: Buffer,
  cursors: Set<Cursor> = Set(),
  edited: Map<(Int, Int), List<Buffer>> = Map(),
}

pub fn Seen.new(take start: Buffer) -> Seen {
  claim result.start == old start
  claim every buffer: Buffer { result.has(buffer) == (buffer == result.start) }

  Seen { cursors: Set.of([start.cursor()]), start }
}

pub spec fn is_unedited(buffer: Buffer, start: Buffer) -> Bool {
  buffer.text == start.text and buffer.keyboard == start.keyboard
}

pub spec fn Seen.has(self, buffer: Buffer) -> Bool {
  opaque
  (is_unedited(buffer, @start) and @cursors.has(buffer.cursor()))
    or (@edited.get((buffer.caret, buffer.text.size)) is some(alike) and alike.has(buffer))
}

// Adds where this key leads. Returns that too, or none if it's known to have been seen before.
pub fn Seen.follow(edit self, buffer: Buffer, key: Keystroke) -> Buffer? {
  proved require if key.is_travel() { is_unedited(buffer, @start) }
  spec reached = buffer.after(key)
  claim @start == old @start
  claim if result is some(found) { found == reached } else { (old self).has(reached) }
  claim every other: Buffer { @has(other) == (other == reached or (old self).has(other)) }

  if key.is_travel() {
    cursor = buffer.cursor_after(key)
    return if @cursors.add(cursor) { buffer.at(cursor) } else { none }
  }

  next = buffer.after(key)
  edit alike = @edited.get_or_insert((next.caret, next.text.size), [])
  if alike.has(next) { return none }
  alike.push(next)
  next
}
