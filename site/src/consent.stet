// Which households have agreed to have their door numbers and descriptions printed.
import browser
import json { Json }
import storage
import ./rules/agreements
import ./rules/layout { HomeId }
import ./seal

data Register { agreed: List<Int> }
Register is Json

const register_key = "consent"

// In this area a withdrawal survives even a crash of the browser.
live register = storage.slot(register_key, Register { agreed: [] }, area: :unsent)

// Whether this tab's ticks are sure to have every withdrawal.
var is_trusted = seal.check_on_arrival()

// Whether there was room for this tab's last ticks but not for the seal, without which they won't
// be believed after a reload.
var is_unsealed = false

// After a failed save, this tab goes on with ticks that only it has, and takes in no other tab's.
pub live is_unsaved = @register.has_failed or @is_unsealed

live other_tabs = storage.watch("consent", on.outside_change: check_seal())

fn check_seal() {
  @is_unsealed = false
  @is_trusted = seal.is_intact() and not @is_unsaved
}

// Not every withdrawal changes what's stored, since a seal breaks only once. So each is announced.
var withdrawals = BroadcastChannel("withdrawals")

task hear_withdrawals {
  @withdrawals.on_message(_ => if @is_unsaved { @is_trusted = false })
}

// A register that can't be read may have held a withdrawal too.
pub live is_in_doubt = @register.is_unreadable or not @is_trusted

pub live agreed: List<HomeId> = if @is_in_doubt {
  []
} else {
  @register.value.agreed.map(id => HomeId(id))
}

pub fn record(home: HomeId, has_agreed: Bool) {
  // A tab that was frozen may not have heard the seal break.
  starts_over = @is_in_doubt or not (@is_unsaved or seal.is_intact())
  wanted = change_register(home, has_agreed, starts_over)

  // If unsaved ticks come back to what the slot last read, it takes another tab's in their place.
  @register.read_again()
  if @register.value.agreed != wanted { _ = change_register(home, has_agreed, true) }

  // The slot takes discarded ticks for another tab's save, and `change` won't write over one.
  if @register.has_failed and Storage.get(:unsent, register_key) is none {
    @register.set(@register.value)
  }

  if not @register.has_failed { seal.renew() } else if not has_agreed { discard_saved_ticks() }
  @is_unsealed = not (@register.has_failed or seal.is_intact())
  @is_trusted = true
  if not has_agreed { @withdrawals.post_message(none) }
}

// The saved ticks still name the household, and a broken seal could be lost, as it is by a crash on
// a first visit. Removing a key works even when there's no room.
fn discard_saved_ticks() {
  _ = Storage.set(:unsent, register_key, none)
  seal.break_open()
}

// Returns the ticks that the register should now have.
fn change_register(home: HomeId, has_agreed: Bool, starts_over: Bool) -> List<Int> {
  @register.change(it => {
    if starts_over { it.agreed.clear() }
    agreements.record(edit it.agreed, Int(home), has_agreed)
    it.agreed
  })
}
