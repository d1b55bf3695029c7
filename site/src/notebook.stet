// The causes that the council has recorded, and the log as they leave it.
import ./rules/causes
import ./rules/reports { Cause, Report, ReportId }
import ./rules/returns { failed_fix }
import ./sample/log

var recorded = Map<ReportId, Cause>()

pub live is_empty = @recorded.is_empty()

// Every report, with its cause.
pub live all = causes.apply(@recorded, log.all_reports())

// Those that aren't set aside.
pub live counted = causes.counted(@all)

// The reports of faults that had been marked fixed.
pub live returned =
  Set.of(@counted.filter(it => failed_fix(it, @counted) is not none).map(it => it.id))

pub fn report(id: ReportId) -> Report { @all[Int(id) - 1] }

pub fn record(id: ReportId, cause: Cause) {
  if cause is :not_known { _ = @recorded.swap_remove(id) } else { @recorded[id] = cause }
}

pub fn clear() { @recorded.clear() }
