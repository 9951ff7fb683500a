// Translates between the caps on a keyboard and the keystrokes that they make.
import ../rules/keys { Keyboard, Keystroke, Motion }
import ../rules/places { letters_of }

// `key` is the browser's name for the key, such as "a" or "ArrowLeft".
pub data Chord {
  key: Text,
  shift: Bool = false,
  ctrl: Bool = false,
  alt: Bool = false,
  meta: Bool = false,
}

// Returns none for a chord that the editor leaves to the browser, such as Tab or Ctrl+R.
pub fn Chord.meaning(self, keyboard: Keyboard) -> Keystroke? {
  if @key == "Enter" { return @letter_meaning('\n', keyboard) }
  if letters_of(@key) is [letter] { return @letter_meaning(letter, keyboard) }
  motion = try motion_of(@key, try @reach(keyboard))
  match @key {
    "Backspace" | "Delete" => :erase(motion)
    else => if @shift { :select(motion) } else { :move(motion) }
  }
}

fn Chord.letter_meaning(self, letter: Char, keyboard: Keyboard) -> Keystroke? {
  // Windows reports AltGr as Ctrl with Alt, and a Mac types with Option.
  is_typing = not @meta and if keyboard == :mac { not @ctrl } else { @ctrl == @alt }
  if is_typing { return :letter(letter) }

  is_command = not @alt and if keyboard == :mac { @meta } else { @ctrl }
  if not is_command { return none }
  match (letter.lower_ascii(), @shift) {
    ('a', false) => :select_all
    ('x', false) => :cut_text
    ('c', false) => :copy_text
    ('v', _) => :paste
    ('z', false) => :undo
    ('z', true) | ('y', false) => :redo
    else => none
  }
}

// How far a modifier makes a key go.
type Reach = plain | word | edge

fn Chord.reach(self, keyboard: Keyboard) -> Reach? {
  match (keyboard, @ctrl, @alt, @meta) {
    (_, false, false, false) => :plain
    (:windows, true, false, false) | (:mac, false, true, false) => :word
    (:mac, false, false, true) => :edge
    else => none
  }
}

table motion_of(key: Str, reach: Reach) -> Motion? {
  "ArrowLeft" or "Backspace" | :plain => :left
  "ArrowLeft" or "Backspace" | :word  => :word_left
  "ArrowLeft" or "Backspace" | :edge  => :line_start
  "ArrowRight" or "Delete"   | :plain => :right
  "ArrowRight" or "Delete"   | :word  => :word_right
  "ArrowRight" or "Delete"   | :edge  => :line_end
  "ArrowUp"                  | :plain => :up
  "ArrowUp"                  | :edge  => :top
  "ArrowDown"                | :plain => :down
  "ArrowDown"                | :edge  => :bottom
  "Home"                     | :plain => :line_start
  "Home"                     | _      => :top
  "End"                      | :plain => :line_end
  "End"                      | _      => :bottom
  _                          | _      => none
}

// The usual way to make this keystroke.
pub fn chord_for(keystroke: Keystroke, keyboard: Keyboard) -> Chord {
  match keystroke {
    :move(motion) => motion_chord(motion, keyboard)
    :select(motion) => Chord { ..motion_chord(motion, keyboard), shift: true }
    :erase(motion) => {
      key = if motion is :left | :word_left | :line_start { "Backspace" } else { "Delete" }
      Chord { ..motion_chord(motion, keyboard), key }
    }
    :letter('\n') => Chord { key: "Enter" }
    :letter(letter) => Chord { key: "{letter}" }
    :select_all => command("a", keyboard)
    :cut_text => command("x", keyboard)
    :copy_text => command("c", keyboard)
    :paste => command("v", keyboard)
    :undo => command("z", keyboard)
    :redo => Chord { ..command("z", keyboard), shift: true }
  }
}

fn command(key: Str, keyboard: Keyboard) -> Chord {
  Chord { key, ctrl: keyboard == :windows, meta: keyboard == :mac }
}

table motion_chord(motion: Motion, keyboard: Keyboard) -> Chord {
  :left       | _        => Chord { key: "ArrowLeft" }
  :right      | _        => Chord { key: "ArrowRight" }
  :up         | _        => Chord { key: "ArrowUp" }
  :down       | _        => Chord { key: "ArrowDown" }
  :word_left  | :windows => Chord { key: "ArrowLeft", ctrl: true }
  :word_right | :windows => Chord { key: "ArrowRight", ctrl: true }
  :line_start | :windows => Chord { key: "Home" }
  :line_end   | :windows => Chord { key: "End" }
  :top        | :windows => Chord { key: "Home", ctrl: true }
  :bottom     | :windows => Chord { key: "End", ctrl: true }
  :word_left  | :mac     => Chord { key: "ArrowLeft", alt: true }
  :word_right | :mac     => Chord { key: "ArrowRight", alt: true }
  :line_start | :mac     => Chord { key: "ArrowLeft", meta: true }
  :line_end   | :mac     => Chord { key: "ArrowRight", meta: true }
  :top        | :mac     => Chord { key: "ArrowUp", meta: true }
  :bottom     | :mac     => Chord { key: "ArrowDown", meta: true }
}

// The browser's names for the modifiers that are held.
pub fn Chord.modifiers(self) -> List<Text> {
  all = [(@ctrl, "Control"), (@alt, "Alt"), (@meta, "Meta"), (@shift, "Shift")]
  all.filter_map(((is_held, name)) => if is_held { "{name}" } else { none })
}

// What's printed on the chord's caps, in the order that they're pressed.
pub fn Chord.caps(self, keyboard: Keyboard) -> List<Text> {
  var caps = @modifiers().map(name => cap_of(name, keyboard))
  is_command_letter = @key.size == 1 and (@ctrl or @meta)
  caps.push(if is_command_letter { @key.upper_ascii() } else { cap_of(@key, keyboard) })
  caps
}

pub table cap_of(key: Str, keyboard: Keyboard) -> Text {
  "ArrowLeft"  | _    => "←"
  "ArrowRight" | _    => "→"
  "ArrowUp"    | _    => "↑"
  "ArrowDown"  | _    => "↓"
  " "          | _    => "Space"
  "Control"    | _    => "Ctrl"
  "Alt"        | :mac => "Option"
  "Meta"       | :mac => "⌘"
  "Backspace"  | :mac => "⌫"
  "Delete"     | :mac => "fn ⌫"
  _            | _    => key
}
