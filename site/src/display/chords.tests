import ../rules/shortcut { Shortcut, plain_keys }

test "the chord that's shown for a keystroke is one that makes it" {
  keyboard = each(Keyboard.all)
  others: List<Keystroke> = [:cut_text, :copy_text, :paste, :undo, :redo]
  for key in plain_keys + Shortcut.all.map(it => it.keystroke) + keys.typing("aZ é\n") + others {
    expect chord_for(key, keyboard).meaning(keyboard) == key
  }
}

test "each keyboard has its own caps" {
  expect chord_for(:select(:bottom), :windows).caps(:windows) == ["Ctrl", "Shift", "End"]
  expect chord_for(:select(:bottom), :mac).caps(:mac) == ["⌘", "Shift", "↓"]
  expect chord_for(:erase(:word_left), :mac).caps(:mac) == ["Option", "⌫"]
  expect chord_for(:select_all, :windows).caps(:windows) == ["Ctrl", "A"]
  expect chord_for(:letter('a'), :windows).caps(:windows) == ["a"]
}

test "the browser keeps its own keys" {
  chord = each(
    Chord { key: "Tab" },
    Chord { key: "F5" },
    Chord { key: "Shift", shift: true },
    Chord { key: "r", ctrl: true },
    Chord { key: "d", alt: true },
    Chord { key: "ArrowLeft", alt: true },
  )
  expect chord.meaning(:windows) is none
}

test "Caps Lock doesn't change a command, and AltGr and Option type" {
  expect Chord { key: "A", ctrl: true }.meaning(:windows) == :select_all
  expect Chord { key: "@", ctrl: true, alt: true }.meaning(:windows) == :letter('@')
  expect Chord { key: "@", alt: true }.meaning(:mac) == :letter('@')
}
