// Faults that came back after the landlord had marked them fixed.
import ./reports { Day, Report }

// A report made on the very day of the repair may have come before it, so that doesn't count.
pub spec fn follows_fix_of(later: Report, earlier: Report) -> Bool {
  fixed = earlier.fixed_on else return false
  earlier.home.id == later.home.id
    and earlier.symptom == later.symptom
    and earlier.day <= fixed < later.day
}

spec fn is_first_since(fixed: Day, report: Report, log: [Report]) -> Bool {
  every other in log {
    if other.home.id == report.home.id and other.symptom == report.symptom and other.day > fixed {
      other.day > report.day or (other.day == report.day and Int(other.id) >= Int(report.id))
    }
  }
}

// If this report is the return of a fault that was marked fixed, gives the day of that repair. Only
// the first report after a repair counts, so that chasing one failed repair doesn't make it
// several.
pub fn failed_fix(report: Report, log: [Report]) -> Day? {
  claim match latest_fix(report, log) {
    some(fixed) if is_first_since(fixed, report, log) => result == fixed
    else => result is none
  }

  // The landlord is never blamed for a repair that hadn't been made yet.
  claim if result is some(day) { day < report.day }

  fixed = try latest_fix(report, log)
  is_reminder =
    log.any(it => is_same_fault(it, report) and fixed < it.day and comes_before(it, report))
  if is_reminder { none } else { fixed }
}

fn latest_fix(report: Report, log: [Report]) -> Day? {
  claim (result is none) == every earlier in log { not follows_fix_of(report, earlier) }
  claim if result is some(day) {
    any earlier in log { follows_fix_of(report, earlier) and earlier.fixed_on == day }
  }

  claim every earlier in log {
    if follows_fix_of(report, earlier) { (earlier.fixed_on else 0) <= (result else -1) }
  }

  var latest: Day? = none
  for earlier in log {
    if not is_same_fault(earlier, report) { continue }
    fixed = earlier.fixed_on else continue
    if earlier.day <= fixed < report.day and fixed > (latest else -1) { latest = fixed }
  }

  latest
}

fn is_same_fault(a: Report, b: Report) -> Bool { a.home.id == b.home.id and a.symptom == b.symptom }

fn comes_before(a: Report, b: Report) -> Bool { (a.day, Int(a.id)) < (b.day, Int(b.id)) }
