import ./helpers { client }

test "undo and redo bring back the plan and its report" {
  var document = Document.new(client(["AAA"]))
  expect document.change((edit plan) => plan.remove_row(0))
  expect document.report.covered_count == 0
  expect document.undo() and not document.undo()
  expect document.plan.value == client(["AAA"]) and document.report.covered_count == 3
  expect document.redo() and not document.redo()
  expect document.plan.value == client() and document.revision == 3
}

test "a new change drops what could be redone" {
  var document = Document.new(client(["AAA"]))
  document.change((edit plan) => plan.remove_row(0))
  expect document.undo()
  document.change((edit plan) => plan.add_row())
  expect not document.redo()
}

test "a change that fails halfway, or does nothing, leaves no trace" {
  var document = Document.new(client(["AAA"]))
  expect not document.change((edit plan) => plan.clear_filled_cells(0))
  expect document.change((edit plan) => {
    plan.add_row()
    plan.add_setting("")
  }) fails _

  expect document.plan.value == client(["AAA"]) and document.revision == 0 and not document.undo()
}
