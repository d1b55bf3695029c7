// Faults that came back after the landlord had marked them fixed.
import ./layout { Part }
import ./reports { Cause, Day, Report }

// A report made on the very day of the repair may have come before it, so that doesn't count.
pub spec fn follows_fix_of(later: Report, earlier: Report) -> Bool {
  fixed = earlier.fixed_on else return false
  earlier.home.id == later.home.id
    and earlier.symptom == later.symptom
    and earlier.day <= fixed < later.day
}

spec fn is_first_since(fixed: Day, report: Report, log: [Report]) -> Bool {
  every other in log {
    if other.home.id == report.home.id and other.symptom == report.symptom and other.day > fixed {
      other.day > report.day or (other.day == report.day and Int(other.id) >= Int(report.id))
    }
  }
}

// If this report is the return of a fault that was marked fixed, gives the day of that repair. Only
// the first report after a repair counts, so that chasing one failed repair doesn't make it
// several.
pub fn failed_fix(report: Report, log: [Report]) -> Day? {
  claim match latest_fix(report, log) {
    some(fixed) if is_first_since(fixed, report, log) => result == fixed
    else => result is none
  }

  // The landlord is never blamed for a repair that hadn't been made yet.
  claim if result is some(day) { day < report.day }

  fixed = try latest_fix(report, log)
  if is_reminder(report, fixed, log) { none } else { fixed }
}

// The returns that bear on some listed reports: those among them, and the next report after each of
// their repairs, however much later. It looks no further on from a report that isn't listed.
// `suspect` is the part that they'll be counted against.
pub fn returns_of(listed: [Report], suspect: Part?, log: [Report]) -> List<Report> {
  claim is_permutation(
    result,
    log.filter(it => is_return_of(it, listed, log) and not is_from_elsewhere(it, listed, suspect)),
  )
  claim every at in 1..result.size { not comes_before(result[at], result[at - 1]) }

  // No part is blamed for what the council traced to another, unless that's listed with its cause.
  claim every report in result {
    if suspect is some(part) and not listed.any(it => it.id == report.id) {
      report.cause is :not_known | :set_aside or report.cause == Cause.part(part)
    }
  }

  // No other failed repair goes unmentioned, and no return is counted twice.
  claim every repaired in listed {
    every later in log {
      if log.has(repaired) and follows_fix_of(later, repaired) {
        any report in log {
          follows_fix_of(report, repaired)
            and report.day <= later.day
            and (result.has(report) or is_from_elsewhere(report, listed, suspect))
        }
      }
    }
  } by {
    failed_repair_has_return(repaired, later, log)
  }

  claim if log.all_distinct(it => it.id) { result.all_distinct(it => it.id) }

  found = log.filter(report => {
    listed.any(it => it.id == report.id or is_next_after_fix(report, it, log))
      and failed_fix(report, log) is not none
      and (may_count_against(report, suspect) or listed.any(it => it.id == report.id))
  })

  found.sorted_by(it => (it.day, Int(it.id)))
}

spec fn is_return_of(report: Report, listed: [Report], log: [Report]) -> Bool {
  if failed_fix(report, log) is none { return false }
  any member in listed {
    member.id == report.id
      or (follows_fix_of(report, member) and is_first_since(member.fixed_on else 0, report, log))
  }
}

pub spec fn is_from_elsewhere(report: Report, listed: [Report], suspect: Part?) -> Bool {
  :part(found) = report.cause else return false
  suspect is not none and suspect != found and not listed.any(it => it.id == report.id)
}

// Of the reports that follow a repair, the earliest is a return.
proof fn failed_repair_has_return(repaired: Report, later: Report, log: [Report]) {
  claim if log.has(repaired) and log.has(later) and follows_fix_of(later, repaired) {
    any report in log {
      is_next_after_fix(report, repaired, log)
        and report.day <= later.day
        and failed_fix(report, log) is not none
    }
  }

  first =
    log.filter(it => follows_fix_of(it, repaired)).min_by(it => (it.day, Int(it.id))) else return
  prove is_next_after_fix(first, repaired, log)
}

fn may_count_against(report: Report, suspect: Part?) -> Bool {
  if report.cause is :part(found) and suspect is some(part) { found == part } else { true }
}

fn is_next_after_fix(report: Report, earlier: Report, log: [Report]) -> Bool {
  fixed = earlier.fixed_on else return false
  is_same_fault(earlier, report)
    and earlier.day <= fixed < report.day
    and not is_reminder(report, fixed, log)
}

fn is_reminder(report: Report, fixed: Day, log: [Report]) -> Bool {
  log.any(it => is_same_fault(it, report) and fixed < it.day and comes_before(it, report))
}

fn latest_fix(report: Report, log: [Report]) -> Day? {
  claim (result is none) == every earlier in log { not follows_fix_of(report, earlier) }
  claim if result is some(day) {
    any earlier in log { follows_fix_of(report, earlier) and earlier.fixed_on == day }
  }

  claim every earlier in log {
    if follows_fix_of(report, earlier) { (earlier.fixed_on else 0) <= (result else -1) }
  }

  var latest: Day? = none
  for earlier in log {
    if not is_same_fault(earlier, report) { continue }
    fixed = earlier.fixed_on else continue
    if earlier.day <= fixed < report.day and fixed > (latest else -1) { latest = fixed }
  }

  latest
}

fn is_same_fault(a: Report, b: Report) -> Bool { a.home.id == b.home.id and a.symptom == b.symptom }

fn comes_before(a: Report, b: Report) -> Bool { (a.day, Int(a.id)) < (b.day, Int(b.id)) }
