// Proves that each keystroke does to a sketch just what it does to a text that fills its blanks.
part of blanks

pub spec fn is_sketch_of(sketch: Buffer, real: Buffer) -> Bool {
  sketch.keyboard == real.keyboard
    and sketch.cursor() == real.cursor()
    and fits(sketch.text, real.text)
}

pub spec fn key_stands_for(sketched: Keystroke, real: Keystroke) -> Bool {
  sketched == real
    or (sketched is :letter(blank) and real is :letter(letter) and stands_for(blank, letter))
}

pub proof fn some_blank_fits(letter: Char) {
  claim any key in blank_keys { key_stands_for(key, :letter(letter)) }
}

proof fn travels_alike(sketch: Buffer, real: Buffer, key: Keystroke) {
  require is_sketch_of(sketch, real) and key.is_travel()
  claim sketch.cursor_after(key) == real.cursor_after(key)

  places.edges_follow_shape(sketch.text, real.text, real.caret)
  (above, below) =
    (places.line_start(real.text, real.caret) - 1, places.line_end(real.text, real.caret) + 1)
  if above >= 0 { places.edges_follow_shape(sketch.text, real.text, above) }
  if below <= real.text.size { places.edges_follow_shape(sketch.text, real.text, below) }
}

proof fn replaces_alike(sketch: Buffer, real: Buffer, sketched: [Char], letters: [Char]) {
  require is_sketch_of(sketch, real) and fits(sketched, letters)
  claim is_sketch_of(sketch.replaced(sketched), real.replaced(letters))
}

pub proof fn stays_a_sketch(sketch: Buffer, real: Buffer, sketched: Keystroke, key: Keystroke) {
  require is_sketch_of(sketch, real) and key_stands_for(sketched, key)
  claim is_sketch_of(sketch.after(sketched), real.after(key))

  if key.is_travel() {
    travels_alike(sketch, real, key)
  } else if sketched is :letter(blank) and key is :letter(letter) {
    replaces_alike(sketch, real, [blank], [letter])
  } else if key is :erase(motion) and not real.has_selection() {
    travels_alike(sketch, real, :select(motion))
    replaces_alike(sketch.after(:select(motion)), real.after(:select(motion)), [], [])
  } else {
    replaces_alike(sketch, real, [], [])
  }
}

// Whether some real keystroke takes some filling of the sketch to `later`.
pub spec fn can_lead_to(sketch: Buffer, sketched: Keystroke, later: Buffer) -> Bool {
  any real: Buffer {
    any key: Keystroke {
      is_sketch_of(sketch, real) and key_stands_for(sketched, key) and real.after(key) == later
    }
  }
}

// However the blanks are filled after a keystroke, they could have been filled before it.
pub proof fn fills_backward(sketch: Buffer, sketched: Keystroke, later: Buffer) {
  require is_sketch_of(sketch.after(sketched), later)
  claim can_lead_to(sketch, sketched, later)

  if sketched is :letter(blank) and (sketch.has_selection() or sketch.text.size < max_letters) {
    restores(sketch, [blank], later)
    leads_to(sketch, sketched, restored(sketch, later), :letter(later.text[sketch.from()]))
  } else if sketched is :erase(motion) and not sketch.has_selection() {
    selected = sketch.after(:select(motion))
    restores(selected, [], later)
    real = restored(selected, later).at(sketch.cursor())
    travels_alike(sketch, real, :select(motion))
    prove real.after(:select(motion)) == restored(selected, later)
    leads_to(sketch, sketched, real, sketched)
  } else if sketched is :erase(_) | :cut_text {
    restores(sketch, [], later)
    leads_to(sketch, sketched, restored(sketch, later), sketched)
  } else {
    if sketched.is_travel() { travels_alike(sketch, later.at(sketch.cursor()), sketched) }
    leads_to(sketch, sketched, later.at(sketch.cursor()), sketched)
  }
}

proof fn leads_to(sketch: Buffer, sketched: Keystroke, real: Buffer, key: Keystroke) {
  require is_sketch_of(sketch, real) and key_stands_for(sketched, key)
  claim can_lead_to(sketch, sketched, real.after(key))
}

// Puts the sketch's selection back, in place of what replaced it.
spec fn restored(sketch: Buffer, later: Buffer) -> Buffer {
  typed = Cursor { ..later.cursor(), anchor: sketch.from() }
  later.at(typed).replaced(sketch.text[sketch.from()..sketch.to()]).at(sketch.cursor())
}

proof fn restores(sketch: Buffer, sketched: [Char], later: Buffer) {
  require sketch.text.size - (sketch.to() - sketch.from()) + sketched.size <= max_letters
  require is_sketch_of(sketch.replaced(sketched), later)
  claim is_sketch_of(sketch, restored(sketch, later))
  claim restored(sketch, later).replaced(later.text[sketch.from()..sketch.from() + sketched.size])
    == later
}
