fn shown(slip: Slip, row: Size = 1) -> Text {
  spoiled = draft(slip, 0, row)
  (_, near) = "\n{spoiled.before}".cut_last('\n')
  "{near else ""}[{spoiled.wrong}>{spoiled.right}]{spoiled.after.cut('\n').0}"
}

test "each slip spoils the line where it should" {
  expect shown(:filler) == "Please [basically >]avoid feeding it sticky labels."
  expect shown(:doubled_word) == "Please avoid [feeding >]feeding it sticky labels."
  expect shown(:doubled_letter) == "Please avoid feeding[g>] it sticky labels."
  expect shown(:missing_letter) == "Please avoid [>f]eeding it sticky labels."
  expect shown(:missing_period) == "Please avoid feeding it sticky labels[>.]"
  expect shown(:small_letter) == "[p>P]lease avoid feeding it sticky labels."
  expect shown(:opener) == "[As I said, twice: >]Please avoid feeding it sticky labels."
  expect shown(:aside) == "Please avoid feeding it sticky labels.[ (Or so I am told.)>]"
  expect shown(:early_mumble) == "Please [um, er, well, um, >]avoid feeding it sticky labels."
  expect shown(:late_mumble) == "Please avoid feeding it sticky [um, er, well, um, >]labels."
  expect shown(:interruption)
    == "Please [(hang on, that is my phone)\n>]avoid feeding it sticky labels."
}

test "every draft is plain ASCII that fits the editor, and mending it gives back the memo" {
  for slip in Slip.all {
    for number in 0..16 * 7 {
      spoiled = draft(slip, number, number / 16)
      text = "{spoiled.before}{spoiled.wrong}{spoiled.after}"
      expect spoiled.wrong != spoiled.right and text.size == text.char_count()
      expect text.lines().size <= 7 and text.lines().all(line => line.size <= 64)
      if slip == :rant { continue }
      clean = memos.memos[number % 16].lines.map(line => line.replace("~", ""))
      expect "{spoiled.before}{spoiled.right}{spoiled.after}" == clean.join("\n")
    }
  }
}
