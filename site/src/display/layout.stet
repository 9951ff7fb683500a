// Where the caps lie on the keyboard that the page draws.
import ../rules/keys { Keyboard }
import ./chords { Chord }

// `name` is the browser's name for the key, and is empty for a gap. A letter is 4 wide.
pub data Cap { name: Text, width: Int = 4 }

fn caps(names: Str) -> List<Cap> { names.split(' ').map(name => Cap { name }) }
fn wide(name: Str, width: Int) -> List<Cap> { [Cap { name, width }] }
fn gap(width: Int) -> List<Cap> { wide("", width) }

pub fn main_block(keyboard: Keyboard) -> List<List<Cap>> {
  bottom_row = match keyboard {
    :windows => wide("Control", 7) + gap(8) + wide(" ", 30) + gap(8) + wide("Control", 7)
    :mac => gap(3)
      + wide("Alt", 7)
      + wide("Meta", 6)
      + wide(" ", 28)
      + wide("Meta", 6)
      + wide("Alt", 7)
      + gap(3)
  }

  [
    caps("` 1 2 3 4 5 6 7 8 9 0 - =") + wide("Backspace", 8),
    gap(6) + caps("q w e r t y u i o p [ ]") + wide("\\", 6),
    gap(7) + caps("a s d f g h j k l ; '") + wide("Enter", 9),
    wide("Shift", 9) + caps("z x c v b n m , . /") + wide("Shift", 11),
    bottom_row,
  ]
}

pub fn side_block(keyboard: Keyboard) -> List<List<Cap>> {
  (home, end) = if keyboard == :mac { (gap(6), gap(6)) } else { (wide("Home", 6), wide("End", 6)) }
  [
    gap(6) + home,
    wide("Delete", 6) + end,
    gap(12),
    gap(4) + caps("ArrowUp") + gap(4),
    caps("ArrowLeft ArrowDown ArrowRight"),
  ]
}

pub fn is_modifier(name: Str) -> Bool { name is "Shift" | "Control" | "Alt" | "Meta" }

// The chord that a cap makes while these modifiers are held.
pub fn chord_of(name: Str, held: Set<Text>) -> Chord {
  shift = held.has("Shift")
  Chord {
    key: if shift { shifted(name) } else { name },
    shift,
    ctrl: held.has("Control"),
    alt: held.has("Alt"),
    meta: held.has("Meta"),
  }
}

fn shifted(name: Str) -> Text {
  if name.size != 1 { return name }
  at = "`1234567890-=[]\\;',./".find(name[0]) else return name.upper_ascii()
  `~!@#$%^&*()_+{}|:"<>?`[at..at + 1]
}

test "every row fills its block" {
  keyboard = each(Keyboard.all)
  expect main_block(keyboard).all(row => row.sum(cap => cap.width) == 60)
  expect side_block(keyboard).all(row => row.sum(cap => cap.width) == 12)
}
