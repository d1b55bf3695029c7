// Which households have agreed to have their door numbers and descriptions printed.
import json { Json }
import storage
import ./rules/layout { HomeId }
import ./sample/log

data Register { agreed: List<Int> }
Register is Json

// In this area a withdrawal survives even a crash of the browser.
live register = storage.slot(
  "consent",
  Register { agreed: log.agreed_at_first.map(id => Int(id)) },
  area: :unsent,
)

// A register that can't be read may have held a withdrawal, so then nobody is taken to have agreed.
pub live agreed: List<HomeId> = if @register.is_unreadable {
  []
} else {
  @register.value.agreed.map(id => HomeId(id))
}

pub fn record(home: HomeId, has_agreed: Bool) {
  starts_over = @register.is_unreadable
  @register.change(it => {
    if starts_over { it.agreed.clear() }
    it.agreed.retain(id => id != Int(home))
    if has_agreed { it.agreed.push(Int(home)) }
  })
}
