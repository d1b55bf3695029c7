// How a tick changes the list of homes that have agreed to be named.

// The homes go by their numbers here, as they do when they're saved.
pub fn record(edit agreed: List<Int>, home: Int, has_agreed: Bool) {
  claim agreed.has(home) == has_agreed

  // One household's answer never speaks for another.
  claim every other: Int {
    other == home or agreed.has(other) == (old agreed).has(other)
  }

  agreed.retain(id => id != home)
  if has_agreed { agreed.push(home) }
}
