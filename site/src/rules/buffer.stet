// A text with its caret and selection, and what each keystroke does to them.
import ./keys { Keyboard, Keystroke, Motion }
import ./places

// Several times the longest job. It stops a held key or a repeated paste from flooding the page.
pub const max_letters = 1000

pub type Column = Int where 0 <= it <= max_letters

// The selection lies between `anchor` and `caret`, so there's none when they're equal.
pub data Buffer {
  keyboard: Keyboard,
  caret: Int,
  anchor: Int,
  // The column that Up and Down aim for, while the caret is on a line that's too short for it.
  wanted_column: Column? = none,
  text: List<Char>,
} where text.size <= max_letters and 0 <= caret <= text.size and 0 <= anchor <= text.size

pub fn Buffer.new(take text: List<Char>, caret: Int, keyboard: Keyboard) -> Buffer {
  require 0 <= caret <= text.size <= max_letters

  Buffer { keyboard, caret, anchor: caret, text }
}

// All of a buffer that moving and selecting can change.
pub data Cursor { caret: Int, anchor: Int, wanted_column: Column? }

pub fn Buffer.cursor(self) -> Cursor {
  Cursor { caret: @caret, anchor: @anchor, wanted_column: @wanted_column }
}

pub fn Buffer.at(self, cursor: Cursor) -> Buffer {
  require 0 <= cursor.caret <= @text.size and 0 <= cursor.anchor <= @text.size

  Buffer { ..self, caret: cursor.caret, anchor: cursor.anchor, wanted_column: cursor.wanted_column }
}

pub fn Buffer.from(self) -> Int { min(@anchor, @caret) }
pub fn Buffer.to(self) -> Int { max(@anchor, @caret) }
pub fn Buffer.has_selection(self) -> Bool { @anchor != @caret }

// The clipboard and Undo belong to the Editor, so Cut only erases here, and the rest do nothing.
pub fn Buffer.after(self, key: Keystroke) -> Buffer {
  claim never panics
  claim terminates
  claim result.keyboard == @keyboard
  claim if key.is_travel() { result.text == @text }

  match key {
    :move(_) | :select(_) | :select_all => @at(@cursor_after(key))
    :erase(motion) => if @has_selection() { @replaced([]) } else { @spliced(@extended(motion), []) }
    :letter(letter) => @replaced([letter])
    :cut_text => @replaced([])
    :copy_text | :paste | :undo | :redo => self
  }
}

// Puts these letters in place of the selection, unless there's no room for them.
pub fn Buffer.replaced(self, letters: [Char]) -> Buffer { @spliced(@cursor(), letters) }

fn Buffer.spliced(self, selection: Cursor, letters: [Char]) -> Buffer {
  (from, to) = (min(selection.anchor, selection.caret), max(selection.anchor, selection.caret))
  kept = @text.size - (to - from)
  if letters.size > max_letters - kept { return self }

  // The searches spend much of their time here, so the text is allocated just once.
  var text = List<Char>()
  text.reserve(kept + letters.size)
  text.extend(@text[..from])
  text.extend(letters)
  caret = text.size
  text.extend(@text[to..])
  Buffer { keyboard: @keyboard, caret, anchor: caret, text }
}

pub fn Buffer.cursor_after(self, key: Keystroke) -> Cursor {
  require key.is_travel()

  match key {
    :move(motion) => @moved(motion)
    :select(motion) => @extended(motion)
    else => Cursor { anchor: 0, caret: @text.size, wanted_column: none }
  }
}

fn Buffer.moved(self, motion: Motion) -> Cursor {
  // Left and Right leave a selection by its edge, and go no further.
  (caret, wanted_column) = match motion {
    :left if @has_selection() => (@from(), none)
    :right if @has_selection() => (@to(), none)
    else => @destination(motion)
  }

  Cursor { caret, anchor: caret, wanted_column }
}

fn Buffer.extended(self, motion: Motion) -> Cursor {
  (caret, wanted_column) = @destination(motion)
  Cursor { caret, anchor: @anchor, wanted_column }
}

// Where a motion takes the caret, and the column that it still wants when it gets there.
fn Buffer.destination(self, motion: Motion) -> (Int, Column?) {
  claim 0 <= result.0 <= @text.size

  caret = match motion {
    :up | :down => return @on_next_line(is_up: motion == :up)
    :left => max(@caret - 1, 0)
    :right => min(@caret + 1, @text.size)
    :word_left => places.word_start(@text, @caret)
    :word_right if @keyboard == :mac => places.word_end(@text, @caret)
    :word_right => places.next_word_start(@text, @caret)
    :line_start => places.line_start(@text, @caret)
    :line_end => places.line_end(@text, @caret)
    :top => 0
    :bottom => @text.size
  }

  (caret, none)
}

fn Buffer.on_next_line(self, is_up: Bool) -> (Int, Column?) {
  (start, end) = (places.line_start(@text, @caret), places.line_end(@text, @caret))
  neighbor = if is_up { start - 1 } else { end + 1 }
  if not 0 <= neighbor <= @text.size { return (@caret, @wanted_column) }

  column = @wanted_column else (@caret - start)
  wanted = places.line_start(@text, neighbor) + column
  limit = places.line_end(@text, neighbor)
  if wanted <= limit { (wanted, none) } else { (limit, column) }
}
