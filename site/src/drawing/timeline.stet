// Every report as a dot, in a column for its week.
import ../rules/reports { Day, Report, ReportId, log_days }
import ../sample/calendar
import ../sample/log

const pitch = 7

data Dot { key id: ReportId, week: Int, level: Int, tip: Text }

const dots: List<Dot> = stack_by_week(log.all)
const baseline = pitch * ((dots.map(it => it.level).max() else 0) + 1)

fn stack_by_week(by_date: [Report]) -> List<Dot> {
  var stacked = List<Dot>()
  for report in by_date {
    week = report.day / 7
    level = stacked.count(it => it.week == week)
    tip = "{report.symptom.label} at {report.home.door}, {calendar.date_text(report.day)}"
    stacked.push(Dot { id: report.id, week, level, tip })
  }

  stacked
}

fn starts_quarter(day: Day) -> Bool {
  date = calendar.date_of(day)
  date.day == 1 and date.month % 3 == 1
}

pub view Timeline(lit: [Report], on.pick: ReportId) {
  live lit_ids = Set.of(lit.map(it => it.id))

  <svg
    class="timeline"
    viewBox="0 0 {pitch * log_days.ceil_div(7)} {baseline + 18}"
    role="img"
    aria-label="Reports by week"
  >
    for dot in dots {
      <circle
        class.lit={@lit_ids.has(dot.id)}
        cx={pitch * dot.week + 3}
        cy={baseline - pitch * dot.level - 3}
        r="2.7"
        data-tip={dot.tip}
        on.click={on.pick(dot.id)}
      />
    }
    for day in 0..log_days if starts_quarter(day) {
      <text x={pitch * (day / 7)} y={baseline + 15}>{calendar.month_text(day)}</text>
    }
  </svg>
}
