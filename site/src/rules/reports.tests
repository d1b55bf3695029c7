import ./helpers { home, report }

expect households([]).is_empty()

test "repeated reports from one home count as one household" {
  log = [report("703", 1, :mold), report("101", 2, :mold), report("703", 3, :pests)]
  expect households(log) == [home("703").id, home("101").id]
}

fn fitting(part: Part) -> Text {
  Symptom.all.filter(it => report("703", 0, it).fits(part)).map(it => it.name).join(" ")
}

test "each part explains only the symptoms that it could cause" {
  expect fitting(:drain(:b)) == "damp_ceiling slow_drain sewage_smell wet_floor"
  expect fitting(:wall(home("703").front_wall)) == "damp_wall mold window_leak"
  expect fitting(:roof(:main)) == "damp_ceiling damp_wall mold"
  expect fitting(:floor_of(home("807").id)) == "damp_ceiling"
  expect fitting(:floor_of(home("703").id)) == "damp_ceiling wet_floor"
}

test "the candidates are the preferred parts, and then each home's in turn, once each" {
  (upper, lower) = (home("807"), home("703"))
  log = [report("703", 1, :mold), report("807", 2, :mold), report("703", 3, :pests)]
  floor = Part.floor_of(upper.id)
  expect candidates(log, preferred: [floor])
    == [floor]
      + lower.parts().filter(it => it != floor)
      + upper.parts().filter(it => not lower.touches(it))
}
