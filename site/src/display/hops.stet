// The trail that a caret leaves in a replay, with one hop for each keystroke that moved it.
import ../rules/buffer { Buffer }
import ../rules/places

// A trail is drawn on a grid in which each character is this many units wide and high.
pub const cell_width = 10
pub const cell_height = 35

type Point { x: Int, y: Int }

// The trail runs along the tops of the letters.
fn caret_point(buffer: Buffer) -> Point {
  column = buffer.caret - places.line_start(buffer.text, buffer.caret)
  row = buffer.text[..buffer.caret].count(letter => letter == '\n')
  Point { x: column * cell_width, y: row * cell_height + 8 }
}

// Returns a piece of an SVG path for each keystroke, which is empty if the caret stayed put.
pub fn hops_through(frames: [Buffer]) -> List<Text> {
  var hops = List<Text>()
  for at in 1..frames.size {
    hops.push(hop(caret_point(frames[at - 1]), caret_point(frames[at])))
  }

  hops
}

fn hop(from: Point, to: Point) -> Text {
  if from == to { return "" }
  (x, y) = ((from.x + to.x) / 2, (from.y + to.y) / 2)
  lift = min(10 + (to.x - from.x).abs() / 5, 36)
  bend = if from.x == to.x { Point { x: x - 16, y } } else { Point { x, y: y - lift } }
  "M{from.x} {from.y}Q{bend.x} {bend.y} {to.x} {to.y}"
}
