import ./helpers { home, report }

expect households([]).is_empty()

test "repeated reports from one home count as one household" {
  log = [report("703", 1, :mold), report("101", 2, :mold), report("703", 3, :pests)]
  expect households(log) == [home("703").id, home("101").id]
}
