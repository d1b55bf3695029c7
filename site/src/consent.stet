// Which households have agreed to have their door numbers and descriptions printed.
import browser
import json { Json }
import storage
import ./rules/agreements
import ./rules/layout { HomeId }
import ./seal

data Register { agreed: List<Int> }
Register is Json

const register_key = "consent"

// One watch hears of both the register and the seal, so all their keys have to start with this.
const watched_prefix = "consent"

expect [register_key, seal.key, seal.visited_key].all(it => it.starts_with(watched_prefix))

// In this area a withdrawal survives even a crash of the browser.
live register = storage.slot(register_key, Register { agreed: [] }, area: :unsent)

// The page is told two things about the ticks, each of which comes from the register and one flag.
//
// - They're `is_in_doubt` if a withdrawal may be missing from them, and then nobody is named.
//   That's when the register can't be read, or when `is_trusted` is off. Trust is lost when the
//   seal is found broken, or when this tab hears of another's change while its own ticks are
//   unsaved.
// - They're `is_unsaved` if they'll be lost with this tab, though they still apply in it. That's
//   when the register's last save failed, or when `is_unsealed` is on: there was room for the ticks
//   but not for the seal, without which they won't be believed after a reload.
//
// Both can be true at once. Recording an answer restores trust, since doubtful ticks are dropped
// first.
var is_trusted = seal.check_on_arrival()
var is_unsealed = false

pub live is_in_doubt = @register.is_unreadable or not @is_trusted
pub live is_unsaved = @register.has_failed or @is_unsealed

pub live agreed: List<HomeId> = if @is_in_doubt {
  []
} else {
  @register.value.agreed.map(id => HomeId(id))
}

live other_tabs = storage.watch(watched_prefix, on.outside_change: check_seal())

// After a failed save the slot takes in no other tab's ticks, so it could miss a withdrawal.
fn check_seal() {
  @is_unsealed = false
  @is_trusted = seal.is_intact() and not @is_unsaved
}

// Not every withdrawal changes what's stored, since a seal breaks only once. So each is announced.
var withdrawals = BroadcastChannel("withdrawals")

task hear_withdrawals {
  @withdrawals.on_message(_ => if @is_unsaved { @is_trusted = false })
}

pub fn record(home: HomeId, has_agreed: Bool) {
  save_answer(home, has_agreed)
  update_seal(has_agreed)
  @is_trusted = true
  if not has_agreed { @withdrawals.post_message(none) }
}

// Afterward the register has the answer, whether or not it could be saved.
fn save_answer(home: HomeId, has_agreed: Bool) {
  wanted = change_register(home, has_agreed, may_lack_a_withdrawal())

  // If unsaved ticks come back to what the slot last read, it takes another tab's in their place.
  @register.read_again()
  if @register.value.agreed != wanted { _ = change_register(home, has_agreed, true) }

  save_in_place_of_discarded_ticks()
}

// The seal is read afresh, since a tab that was frozen may not have heard it break.
fn may_lack_a_withdrawal() -> Bool { @is_in_doubt or not (@is_unsaved or seal.is_intact()) }

// Returns the ticks that the register should now have.
fn change_register(home: HomeId, has_agreed: Bool, starts_over: Bool) -> List<Int> {
  @register.change(it => {
    if starts_over { it.agreed.clear() }
    agreements.record(edit it.agreed, Int(home), has_agreed)
    it.agreed
  })
}

// The slot takes discarded ticks for another tab's save, and `change` won't write over one.
fn save_in_place_of_discarded_ticks() {
  if @register.has_failed and Storage.get(:unsent, register_key) is none {
    @register.set(@register.value)
  }
}

// An agreement that wasn't saved leaves the saved ticks safe to believe, but a withdrawal doesn't.
fn update_seal(has_agreed: Bool) {
  if not @register.has_failed { seal.renew() } else if not has_agreed { discard_saved_ticks() }
  @is_unsealed = not (@register.has_failed or seal.is_intact())
}

// The saved ticks still name the household, and a broken seal could be lost, as it is by a crash on
// a first visit. Removing a key works even when there's no room.
fn discard_saved_ticks() {
  _ = Storage.set(:unsent, register_key, none)
  seal.break_open()
}
