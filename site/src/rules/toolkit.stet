// A toolkit is the keys that a route may press, besides letters.
import ./keys { Keystroke }
import ./shortcut { Shortcut, keystrokes_of, plain_keys }

// The editor takes these too, such as a Mac's ⌘+⌫, but the page doesn't teach them.
const untaught_keys: List<Keystroke> = [
  :erase(:line_start), :erase(:line_end), :erase(:up), :erase(:down), :erase(:top), :erase(:bottom),
  :cut_text, :copy_text, :paste, :undo, :redo,
]

// The search tries keys in this order, so plain ones win a tie.
const all_keys: List<Keystroke> = plain_keys + keystrokes_of(Shortcut.all) + untaught_keys

pub spec fn is_made_of(route: [Keystroke], toolkit: [Keystroke]) -> Bool {
  every key in route { key is :letter(_) or toolkit.has(key) }
}

// The plain keys, and these.
pub fn toolkit_of(keys: [Keystroke]) -> List<Keystroke> {
  claim every key: Keystroke {
    result.has(key) == (key is not :letter(_) and (plain_keys.has(key) or keys.has(key)))
  } by {
    lists_all_but_letters(key)
  }

  all_keys.filter(key => plain_keys.has(key) or keys.has(key))
}

proof fn lists_all_but_letters(key: Keystroke) {
  claim all_keys.has(key) == (key is not :letter(_))
}

// The plain keys, the keys that she pressed, and all of the page's shortcuts. One that's set aside
// is left out, even if she pressed it.
pub fn full_toolkit(pressed: [Keystroke], set_aside: [Shortcut]) -> List<Keystroke> {
  claim every shortcut: Shortcut {
    result.has(shortcut.keystroke) == not set_aside.has(shortcut)
  }

  claim every key in toolkit_of(pressed) {
    result.has(key) or any shortcut in set_aside { shortcut.keystroke == key }
  }

  claim every key in result {
    plain_keys.has(key) or pressed.has(key) or any shortcut: Shortcut { shortcut.keystroke == key }
  }

  leaving_out(set_aside, toolkit_of(pressed + keystrokes_of(Shortcut.all)))
}

pub fn leaving_out(shortcuts: [Shortcut], keys: [Keystroke]) -> List<Keystroke> {
  claim every key: Keystroke {
    result.has(key) == (keys.has(key) and every shortcut in shortcuts { shortcut.keystroke != key })
  }

  keys.filter(key => shortcuts.all(shortcut => shortcut.keystroke != key))
}

// The plain keys, the keys that she pressed, and those of a route, with one shortcut left out.
pub fn all_but(left_out: Shortcut, pressed: [Keystroke], route: [Keystroke]) -> List<Keystroke> {
  claim every key: Keystroke {
    result.has(key)
      == (key is not :letter(_)
        and key != left_out.keystroke
        and (plain_keys.has(key) or pressed.has(key) or route.has(key)))
  } by {
    lists_all_but_letters(key)
  }

  all_keys.filter(
    key => key != left_out.keystroke and (plain_keys.has(key) or pressed.has(key) or route.has(key))
  )
}
