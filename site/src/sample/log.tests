test "the log has 417 reports, each found by its number" {
  expect all.size == 417
  expect all.all(it => all[position_of(it.id)] == it)
}

// Each report carries a copy of its home, and the rules go by that.
test "every report has its home as the tower records it" {
  expect all.all(it => it.home == tower.home(it.home.id))
}

test "no description has a digit, so none can give away a neighbor's door" {
  expect all.all(it => not it.description.bytes.any(byte => byte.is_digit()))
}
