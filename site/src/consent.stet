// Which households have agreed to have their door numbers and descriptions printed.
import browser
import json { Json }
import storage
import ./rules/agreements
import ./rules/layout { HomeId }
import ./sample/log
import ./seal

data Register { agreed: List<Int> }
Register is Json

// In this area a withdrawal survives even a crash of the browser.
live register = storage.slot(
  "consent",
  Register { agreed: log.agreed_at_first.map(id => Int(id)) },
  area: :unsent,
)

// Whether this tab's ticks are sure to have every withdrawal.
var is_trusted = seal.check_on_arrival()

// Whether there was room for this tab's last ticks but not for the seal, without which they won't
// be believed after a reload.
var is_unsealed = false

// After a failed save, this tab goes on with ticks that only it has, and takes in no other tab's.
pub live is_unsaved = @register.has_failed or @is_unsealed

live other_tabs = storage.watch("consent", on.outside_change: check_seal())

fn check_seal() {
  @is_unsealed = false
  @is_trusted = seal.is_intact() and not @is_unsaved
}

// Not every withdrawal changes what's stored, since a seal breaks only once. So each is announced.
var withdrawals = BroadcastChannel("withdrawals")

task hear_withdrawals {
  @withdrawals.on_message(_ => if @is_unsaved { @is_trusted = false })
}

// A register that can't be read may have held a withdrawal too.
pub live is_in_doubt = @register.is_unreadable or not @is_trusted

pub live agreed: List<HomeId> = if @is_in_doubt {
  []
} else {
  @register.value.agreed.map(id => HomeId(id))
}

pub fn record(home: HomeId, has_agreed: Bool) {
  // A tab that was frozen may not have heard the seal break.
  starts_over = @is_in_doubt or not (@is_unsaved or seal.is_intact())
  wanted = change_register(home, has_agreed, starts_over)

  // If unsaved ticks come back to what the slot last read, it takes another tab's in their place.
  @register.read_again()
  if @register.value.agreed != wanted { _ = change_register(home, has_agreed, true) }

  if not @register.has_failed { seal.renew() } else if not has_agreed { seal.break_open() }
  @is_unsealed = not (@register.has_failed or seal.is_intact())
  @is_trusted = true
  if not has_agreed { @withdrawals.post_message(none) }
}

// Returns the ticks that the register should now have.
fn change_register(home: HomeId, has_agreed: Bool, starts_over: Bool) -> List<Int> {
  @register.change(it => {
    if starts_over { it.agreed.clear() }
    agreements.record(edit it.agreed, Int(home), has_agreed)
    it.agreed
  })
}
