test "the last 200 steps can be undone, and then redone" {
  var drafts = Drafts("0")
  for n in 1..=250 { drafts.adopt("{n}", false) }
  for _ in 0..250 { drafts.undo() }
  expect drafts.current == "50"
  for _ in 0..250 { drafts.redo() }
  expect drafts.current == "250"
}
