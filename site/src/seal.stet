// A seal in the browser's storage, which says that no withdrawal is missing from the saved ticks.
// Breaking it only removes a key, so that works even when there's no room to save anything.

import page

// Both keys have to start with the prefix that consent.stet watches, or no other tab hears a break.
pub const key = "consent-seal"

// This stays, to tell a broken seal from a browser that has never had one.
pub const visited_key = "consent-visited"

// The seal has to be whole in both. Only in `:unsent` does a break outlast a crash, and `:local` is
// where earlier versions of the page broke it.
const areas: List<page.StorageArea> = [:local, :unsent]

pub fn is_intact() -> Bool { areas.all(area => Storage.get(area, key) is not none) }

pub fn renew() {
  for area in areas { renew_in(area) }
}

fn renew_in(area: page.StorageArea) {
  if Storage.set(area, visited_key, "yes") { _ = Storage.set(area, key, "intact") }
}

pub fn break_open() {
  for area in areas { _ = Storage.set(area, key, none) }
}

// Returns whether the seal is intact. A browser that can't store one couldn't keep a withdrawal.
pub fn check_on_arrival() -> Bool {
  for area in areas {
    if Storage.get(area, visited_key) is none { renew_in(area) }
  }

  is_intact()
}
