// The evidence list. The printed sheet is drawn from these entries and never sees a Report, so what
// isn't here can't be printed.
import ./layout { Home, HomeId, Part }
import ./reports { Cause, Day, Report, ReportId, Symptom, households }
import ./returns { failed_fix, follows_fix_of, is_from_elsewhere, returns_of }

// The report's number is private too, since the landlord could look up the door by it.
pub data Details { door: Text, description: Text, report: ReportId }

pub data Entry {
  // Households are numbered from 0 in the order of their first reports, which hides their doors.
  household: Size,
  day: Day,
  symptom: Symptom,
  fixed_on: Day?,
  failed_fix: Day?,
  details: Details?,
  // The name of the part that it was put down to. A Part would tell the sheet whose floor it is.
  cause: Text? = none,
}

// A report of a fault that came back. It `is_listed` if it's also one of the list's own entries.
pub data Return { entry: Entry, is_listed: Bool }

pub data Evidence {
  entries: List<Entry>,
  returns: List<Return>,
  households: Size,
  still_open: Size,
}

// The entries are the `listed` reports, in the order given. `agreed` has the homes that have agreed
// to share their details, and silence isn't agreement. `building` has every home, since a cause can
// be the floor of one that has no report. `suspect` is the part that the list puts to the landlord.
pub fn compile(
  listed: [Report],
  suspect: Part?,
  log: [Report],
  agreed: [HomeId],
  building: [Home],
) -> Evidence {
  spec lettered = households(listed)
  spec came_back = returns_of(listed, suspect, log)

  // It has each report and each return, in order, under its own household's letter.
  claim result.entries.size == listed.size and result.returns.size == came_back.size
  claim every at, entry in result.entries {
    lettered[entry.household] == listed[at].home.id
      and entry.failed_fix == failed_fix(listed[at], log)
  }

  claim every at, line in result.returns {
    lettered[line.entry.household] == came_back[at].home.id
      and line.entry.failed_fix == failed_fix(came_back[at], log)
      and line.is_listed == listed.any(it => it.id == came_back[at].id)
  }

  // Each is copied faithfully, with just what its household agreed to.
  claim every at, entry in result.entries { is_fair_copy(entry, listed[at], agreed, building) }
  claim every at, line in result.returns {
    is_fair_copy(line.entry, came_back[at], agreed, building)
  }

  // Nobody is named without agreeing, by their details or by a floor. These don't go through
  // is_fair_copy, so that a slip there can't hide a leak.
  claim every entry in result.entries { has_only_agreed_details(entry, listed, agreed) }
  claim every at, entry in result.entries { has_only_agreed_floor(entry, listed[at], agreed) }

  // A tick that has no box beside this list can't be taken back there, so it names nobody on it.
  spec ticked_here = agreed.filter(id => has_box(id, listed))
  claim every at, entry in result.entries {
    is_fair_copy(entry, listed[at], ticked_here, building)
  } by {
    other_ticks_change_nothing(entry, listed[at], listed, agreed, building)
  }

  claim every line in result.returns {
    line.entry.details is none or ticked_here.has(lettered[line.entry.household])
  }

  // No cause that was found is left out or made up, and no failed repair seems to have held.
  claim every at, entry in result.entries {
    (entry.cause is not none) == (listed[at].cause is :part(_))
  }

  claim shows_every_failed_repair(result.returns, listed, suspect, log)

  // The totals are right, and "Still open" is 0 only if all that's on the list was marked fixed.
  claim result.households == lettered.size
  claim result.still_open
    == listed.count(it => it.fixed_on is none) + came_back.count(report => {
      report.fixed_on is none and not listed.any(it => it.id == report.id)
    })

  claim if is_part_of(listed, log) { (result.still_open == 0) == is_all_fixed(result) }

  homes = households(listed)
  entries = listed.map(report => entry_for(report, homes, log, agreed, building))
  lines = returns_of(listed, suspect, log).map(report => Return {
    entry: entry_for(report, homes, log, agreed, building),
    is_listed: listed.any(it => it.id == report.id),
  })

  // returns_of claims that every failed repair has its return, and this carries that to the lines.
  prove every report in came_back { has_line(report, lines, listed) }

  // These are for the last claim. A listed return isn't counted by its line, so the prover has to
  // see that it has an entry with the same repair.
  prove every at, entry in entries { entry.fixed_on == listed[at].fixed_on }
  prove every at, line in lines { line.entry.fixed_on == came_back[at].fixed_on }
  prove if is_part_of(listed, log) {
    every at, line in lines { not line.is_listed or listed.has(came_back[at]) }
  }

  still_open = count_still_open(entries, lines)
  Evidence { entries, returns: lines, households: homes.size, still_open }
}

// A listed return is already among the entries, so its line isn't counted.
fn count_still_open(entries: [Entry], lines: [Return]) -> Size {
  claim (result == 0)
    == (entries.all(it => it.fixed_on is not none)
      and lines.all(it => it.is_listed or it.entry.fixed_on is not none))

  entries.count(it => it.fixed_on is none)
    + lines.count(it => not it.is_listed and it.entry.fixed_on is none)
}

spec fn has_only_agreed_details(entry: Entry, listed: [Report], agreed: [HomeId]) -> Bool {
  details = entry.details else return true
  any report in listed {
    agreed.has(report.home.id)
      and details.door == report.home.door
      and details.description == report.description
      and details.report == report.id
  }
}

// A floor never gives away a door that wasn't agreed to, nor places a withheld household by one.
spec fn has_only_agreed_floor(entry: Entry, report: Report, agreed: [HomeId]) -> Bool {
  :part(:floor_of(upper)) = report.cause else return true
  entry.cause == "Floor between two apartments" or (agreed.has(upper) and entry.details is not none)
}

// A listed repair never seems to have held if the fault was reported again, anywhere in the log,
// unless the council put that report down to a part other than the suspect.
spec fn shows_every_failed_repair(
  lines: [Return],
  listed: [Report],
  suspect: Part?,
  log: [Report],
) -> Bool {
  every repaired in listed {
    every later in log {
      if log.has(repaired) and follows_fix_of(later, repaired) {
        any report in log {
          follows_fix_of(report, repaired)
            and report.day <= later.day
            and (is_from_elsewhere(report, listed, suspect) or has_line(report, lines, listed))
        }
      }
    }
  }
}

spec fn has_line(report: Report, lines: [Return], listed: [Report]) -> Bool {
  any line in lines {
    households(listed)[line.entry.household] == report.home.id
      and line.entry.symptom == report.symptom
      and line.entry.day == report.day
  }
}

// They're all in the log, and no two of its reports share a number.
spec fn is_part_of(listed: [Report], log: [Report]) -> Bool {
  log.all_distinct(it => it.id) and listed.all(it => log.has(it))
}

spec fn is_all_fixed(list: Evidence) -> Bool {
  list.entries.all(it => it.fixed_on is not none)
    and list.returns.all(it => it.entry.fixed_on is not none)
}

// The homes that have a box to tick beside the list of these reports: its households, and then any
// others whose floors are its causes.
pub fn homes_to_ask(listed: [Report]) -> List<HomeId> {
  claim every id: HomeId { result.has(id) == has_box(id, listed) }
  claim result.all_distinct(id => id)

  // So a box's place gives its household's letter.
  claim result.size >= households(listed).size
  claim every at, id in households(listed) { result[at] == id }

  var homes = households(listed)
  for report in listed {
    if report.cause is :part(:floor_of(upper)) and not homes.has(upper) { homes.push(upper) }
  }

  homes
}

spec fn has_box(id: HomeId, listed: [Report]) -> Bool {
  listed.any(it => it.home.id == id or it.cause == Cause.part(:floor_of(id)))
}

proof fn other_ticks_change_nothing(
  entry: Entry,
  report: Report,
  listed: [Report],
  agreed: [HomeId],
  building: [Home],
) {
  require listed.has(report) and is_fair_copy(entry, report, agreed, building)

  claim is_fair_copy(entry, report, agreed.filter(id => has_box(id, listed)), building)
}

// This compares whole records, so a field that's added later can't carry anything unnoticed.
spec fn is_fair_copy(entry: Entry, report: Report, agreed: [HomeId], building: [Home]) -> Bool {
  own = Details { door: report.home.door, description: report.description, report: report.id }
  entry == Entry {
    household: entry.household,
    day: report.day,
    symptom: report.symptom,
    fixed_on: report.fixed_on,
    failed_fix: entry.failed_fix,
    details: if agreed.has(report.home.id) { some(own) } else { none },
    cause: entry.cause,
  } and names_own_cause(entry.cause, report, agreed, building)
}

spec fn names_own_cause(name: Text?, report: Report, agreed: [HomeId], building: [Home]) -> Bool {
  match report.cause {
    :not_known | :set_aside => name is none
    :part(:floor_of(upper)) if agreed.has(upper) and agreed.has(report.home.id) =>
      building.any(it => it.id == upper and name == "Floor under door {it.door}")
    :part(part) => name == part.label()
  }
}

fn entry_for(
  report: Report,
  homes: [HomeId],
  log: [Report],
  agreed: [HomeId],
  building: [Home],
) -> Entry {
  details = Details { door: report.home.door, description: report.description, report: report.id }
  Entry {
    household: homes.find(report.home.id) else panic("every report's home is listed"),
    day: report.day,
    symptom: report.symptom,
    fixed_on: report.fixed_on,
    failed_fix: failed_fix(report, log),
    details: if agreed.has(report.home.id) { details } else { none },
    cause: printed_cause(report, agreed, building),
  }
}

// A floor's door may be the upstairs neighbor's, and it also tells where the report's own home is,
// so both have to have agreed.
fn printed_cause(report: Report, agreed: [HomeId], building: [Home]) -> Text? {
  :part(part) = report.cause else return none
  if part is :floor_of(upper) and agreed.has(upper) and agreed.has(report.home.id) {
    home = building.first_where(it => it.id == upper) else panic("every floor is a home's")
    return home.floor_label()
  }

  part.label()
}

// Households go by letters, as a spreadsheet's columns do, so that none looks like a door number.
pub fn household_letters(household: Size) -> Text {
  last = "{Char(u8('A' + household % 26))}"
  if household < 26 { last } else { household_letters(household / 26 - 1) + last }
}
