// What a keystroke means, apart from the caps that were pressed to make it.
import json { Json }

pub table Keyboard | label: Str {
  windows          | "Windows"
  mac              | "Mac"
}

pub Keyboard is Json

pub type Motion =
  | left
  | right
  | up
  | down
  | word_left
  | word_right
  | line_start
  | line_end
  | top
  | bottom

// One keystroke. A chord such as Ctrl+Shift+End is one, and so is each repeat of a held key.
pub type Keystroke =
  | move(Motion)
  | select(Motion)
  | erase(Motion)
  | select_all
  | letter(Char)
  | cut_text
  | copy_text
  | paste
  | undo
  | redo

// Whether it only moves the caret or selects.
pub fn Keystroke.is_travel(self) -> Bool { self is :move(_) | :select(_) | :select_all }

// The keystrokes that type this text.
pub fn typing(text: Str) -> List<Keystroke> {
  var keys = List<Keystroke>()
  for letter in text.chars { keys.push(:letter(letter)) }
  keys
}
