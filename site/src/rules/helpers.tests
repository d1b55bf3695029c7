// Short ways for tests to make reports from the homes of the sample tower.
import ../sample/tower
import ./layout { Home }
import ./reports { Cause, Day, Report, ReportId, Symptom }

pub fn home(door: Str) -> Home { tower.behind_door(door) else panic("no such door") }

pub fn report(
  door: Str,
  day: Day,
  symptom: Symptom,
  fixed_on: Day? = none,
  cause: Cause = :not_known,
) -> Report {
  number = door.to_int() else panic("a door is a number")
  Report {
    id: ReportId((number * 1000 + day) * 100 + Int(symptom)),
    home: home(door),
    day,
    symptom,
    description: "Words from {door}",
    fixed_on,
    cause,
  }
}

pub fn doors(reports: [Report]) -> List<Text> { reports.map(it => it.home.door) }
