// Two years of made-up repair reports.
import ../rules/reports { Day, Report, ReportId, Symptom }
import ./calendar
import ./everyday
import ./tower

const faults: Str = embed "faults.txt"

// These are in order of date, and numbered from 1.
const all: List<Report> = numbered(from_faults() + everyday.reports(360))

// Reports leave this file only by functions, since package.stet can't limit who reads a constant.
pub fn all_reports() -> [Report] { all }

// The page opens on this damp ceiling.
pub fn opening_report() -> Report {
  all.first_where(it => it.home.door == "703" and calendar.parse_day("2026-03-05") == it.day)
    else panic("it's in faults.txt")
}

// Where a report is in all_reports(). `numbered` gives the first one the number 1.
pub fn position_of(id: ReportId) -> Int { Int(id) - 1 }

fn numbered(reports: [Report]) -> List<Report> {
  var by_date = reports.sorted_by(it => it.day)
  for at, edit each in by_date { each.id = ReportId(at + 1) }
  by_date
}

fn from_faults() -> List<Report> {
  lines = faults.lines().filter(line => not line.is_blank() and not line.starts_with("#"))
  lines.map(line => parse_report(line) else panic("faults.txt has a line that can't be read"))
}

fn parse_report(line: Str) -> Report? {
  [date, door, symptom, wait, description] =
    line.split('|').list().map(it => it.trim()) else return none
  day = try calendar.parse_day(date)
  Report {
    id: ReportId(0),
    home: try tower.behind_door(door),
    day,
    symptom: try Symptom.from_name(symptom),
    description,
    fixed_on: if wait == "open" { none } else { try Day.of(day + try wait.to_int()) },
  }
}
