import ../rules/shortcut { Shortcut }

test "once she knows four other shortcuts, every second job may start anywhere" {
  four: List<Shortcut> = [:top, :bottom, :select_up, :select_down]
  usual = candidates(Goal(:line_end, [], []), :windows, 3)
  expect candidates(Goal(:line_end, four, []), :windows, 3).size > usual.size
  expect candidates(Goal(:line_end, four[..3] + [Shortcut.line_end], []), :windows, 3) == usual
  expect candidates(Goal(:line_end, four, []), :windows, 2)
    == candidates(Goal(:line_end, [], []), :windows, 2)
}
