import ../rules/editor { frames_of }
import ../rules/helpers { buffer_of }

test "a hop arches over a line, bows beside a column, and is left out if the caret stays" {
  frames = frames_of(buffer_of("|abcde\nabcde"), [:move(:line_end), :move(:down), :move(:down)])
  expect hops_through(frames) == ["M0 8Q25 -12 50 8", "M50 8Q34 25 50 43", ""]
}
