// The shortcuts that the page searches and teaches, in the order that it introduces them.
import json { Json }
import ./keys { Keystroke }

pub table Shortcut  | keystroke: Keystroke | title: Str {
  erase_word_left   | :erase(:word_left)   | "Delete the word behind"
  word_right        | :move(:word_right)   | "Jump a word forward"
  line_end          | :move(:line_end)     | "Jump to the end of the line"
  select_line_end   | :select(:line_end)   | "Select to the end of the line"
  word_left         | :move(:word_left)    | "Jump a word back"
  line_start        | :move(:line_start)   | "Jump to the start of the line"
  select_all        | :select_all          | "Select everything"
  erase_word_right  | :erase(:word_right)  | "Delete the word ahead"
  bottom            | :move(:bottom)       | "Jump to the very end"
  select_line_start | :select(:line_start) | "Select to the start of the line"
  top               | :move(:top)          | "Jump to the very top"
  select_down       | :select(:down)       | "Select a line down"
  select_bottom     | :select(:bottom)     | "Select to the very end"
  select_up         | :select(:up)         | "Select a line up"
  select_top        | :select(:top)        | "Select to the very top"
  select_word_left  | :select(:word_left)  | "Select a word back"
  select_word_right | :select(:word_right) | "Select a word forward"
}

pub Shortcut is Json

// The keys that go a step at a time. They aren't shortcuts, so any route may use them.
pub const plain_keys: List<Keystroke> = [
  :move(:left), :move(:right), :move(:up), :move(:down), :erase(:left), :erase(:right),
  :select(:left), :select(:right),
]

pub fn keystrokes_of(shortcuts: [Shortcut]) -> List<Keystroke> {
  shortcuts.map(shortcut => shortcut.keystroke)
}

pub fn shortcuts_in(route: [Keystroke]) -> List<Shortcut> {
  claim every shortcut: Shortcut { result.has(shortcut) == route.has(shortcut.keystroke) }

  Shortcut.all.filter(shortcut => route.has(shortcut.keystroke))
}
