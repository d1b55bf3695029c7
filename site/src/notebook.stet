// The causes that the council has recorded, and the log as they leave it.
import json { Json }
import storage
import ./rules/causes
import ./rules/reports { Cause, Report, ReportId }
import ./rules/returns { failed_fix }
import ./sample/log

// It has only the reports whose causes are known.
data Notebook { causes: Map<ReportId, Cause> }
Notebook is Json

const notebook_key = "causes"

// In this area what a member learned survives even a crash of the browser.
live saved = storage.slot(
  notebook_key,
  Notebook { causes: Map() },
  from_text: read_notebook,
  area: :unsent,
  shows_notice: false,
)

// A cause that no member could have chosen means that the text is damaged.
fn read_notebook(text: Str) -> Notebook? {
  found = try json.try_decode<Notebook>(text)
  is_sound = found.causes.all((id, cause) => {
    log.all_reports().any(it => it.id == id and causes.choices(it).has(cause))
  })

  if is_sound { found } else { none }
}

pub live is_unsaved = @saved.has_failed
pub live is_unreadable = @saved.is_unreadable
pub live is_empty = @saved.value.causes.is_empty()

// Every report, with its cause.
pub live all = causes.apply(@saved.value.causes, log.all_reports())

// Those that aren't set aside.
pub live counted = causes.counted(@all)

// The reports of faults that had been marked fixed.
pub live returned =
  Set.of(@counted.filter(it => failed_fix(it, @counted) is not none).map(it => it.id))

// Applying the causes leaves each report where it is in the log.
pub fn report(id: ReportId) -> Report { @all[log.position_of(id)] }

pub fn record(id: ReportId, cause: Cause) {
  @saved.change(it => {
    if cause is :not_known { _ = it.causes.swap_remove(id) } else { it.causes[id] = cause }
  })
}

pub fn clear() {
  // Removing the key works even when there's no room, or its text is damaged.
  _ = Storage.set(:unsent, notebook_key, none)
  @saved.read_again()

  // The slot would keep causes that it couldn't save.
  if @is_unsaved { @saved.set(Notebook { causes: Map() }) }
}
