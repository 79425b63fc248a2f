test "the last 200 steps can be undone, and then redone" {
  var history = History("0")
  for n in 1..=250 { history.adopt("{n}", false) }
  for _ in 0..250 { history.undo() }
  expect history.current == "50"
  for _ in 0..250 { history.redo() }
  expect history.current == "250"
}
