// Every report as a brick, in a column for its week.
import ../rules/reports { Day, Report, ReportId, log_days }
import ../sample/calendar
import ../sample/log

const pitch = 7
const rise = 4

data Brick { key id: ReportId, week: Int, level: Int, tip: Text }

const bricks: List<Brick> = stack_by_week(log.all_reports())
const baseline = rise * ((bricks.map(it => it.level).max() else 0) + 1)

fn stack_by_week(by_date: [Report]) -> List<Brick> {
  var stacked = List<Brick>()
  for report in by_date {
    week = report.day / 7
    level = stacked.count(it => it.week == week)
    tip = "{report.symptom.label} at {report.home.door}, {calendar.date_text(report.day)}"
    stacked.push(Brick { id: report.id, week, level, tip })
  }

  stacked
}

fn starts_quarter(day: Day) -> Bool {
  date = calendar.date_of(day)
  date.day == 1 and date.month % 3 == 1
}

// A click on a brick is a shortcut. From the keyboard, the same report is picked in the table.
pub view Timeline(lit: [Report], on.pick: ReportId) {
  live lit_ids = Set.of(lit.map(it => it.id))

  <svg
    class="timeline"
    viewBox="0 0 {pitch * log_days.ceil_div(7)} {baseline + 18}"
    role="img"
    aria-label="Reports by week"
  >
    <text class="title" x={pitch * (log_days / 7)} y="20" text-anchor="end">
      "Every report, week by week"
    </text>
    for brick in bricks {
      <rect
        class.lit={@lit_ids.has(brick.id)}
        x={pitch * brick.week}
        y={baseline - rise * (brick.level + 1)}
        width="6"
        height="3.2"
        rx="1"
        data-tip={brick.tip}
        data-tip-side="top"
        role="presentation"
        on.click={on.pick(brick.id)}
      />
    }
    for day in 0..log_days if starts_quarter(day) {
      <text x={pitch * (day / 7)} y={baseline + 15}>{calendar.month_text(day)}</text>
    }
  </svg>
}
