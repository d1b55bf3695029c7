// A seal in the browser's storage, which says that no withdrawal is missing from the saved ticks.
// Breaking it only removes a key, so that works even when there's no room to save anything.

pub const key = "consent-seal"

// This stays, to tell a broken seal from a browser that has never had one.
const visited_key = "consent-visited"

pub fn is_intact() -> Bool { Storage.get(:local, key) is not none }

pub fn renew() {
  if Storage.set(:local, visited_key, "yes") { _ = Storage.set(:local, key, "intact") }
}

pub fn break_open() { _ = Storage.set(:local, key, none) }

// Returns whether the seal is intact. A browser that can't store one couldn't keep a withdrawal.
pub fn check_on_arrival() -> Bool {
  if Storage.get(:local, visited_key) is none { renew() }
  is_intact()
}
