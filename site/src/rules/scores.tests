import ./helpers { entry, exercise_with, hand_in, mark }

test "a student's name can't shift the spreadsheet's columns, or run as a formula" {
  var exercise = exercise_with([entry(2, 2)])
  for name in [`King, "Ada"`, "=1+1"] { hand_in(edit exercise, name, [mark(2, 2)]) }
  rows = csv.rows(spreadsheet(exercise), ',')
  expect rows[1] == [`King, "Ada"`, "1", "0", "0", "1"]
  expect rows[2] == ["'=1+1", "1", "0", "0", "1"]
}
