// Faults that came back after the landlord had marked them fixed.
import ./reports { Day, Report }

// A report made on the very day of the repair may have come before it, so that doesn't count.
spec fn is_return_of(later: Report, earlier: Report) -> Bool {
  fixed = earlier.fixed_on else return false
  earlier.home.id == later.home.id
    and earlier.symptom == later.symptom
    and earlier.day <= fixed < later.day
}

// If this report's fault had already been marked fixed in the same home, returns the latest day on
// which it was.
pub fn failed_fix(report: Report, log: [Report]) -> Day? {
  claim (result is none) == every earlier in log { not is_return_of(report, earlier) }
  claim if result is some(day) {
    any earlier in log { is_return_of(report, earlier) and earlier.fixed_on == day }
  }

  claim every earlier in log {
    if is_return_of(report, earlier) { (earlier.fixed_on else 0) <= (result else -1) }
  }

  // The landlord is never blamed for a repair that hadn't been made yet.
  claim if result is some(day) { day < report.day }

  var latest: Day? = none
  for earlier in log {
    if earlier.home.id != report.home.id or earlier.symptom != report.symptom { continue }
    fixed = earlier.fixed_on else continue
    if earlier.day <= fixed < report.day and fixed > (latest else -1) { latest = fixed }
  }

  latest
}
