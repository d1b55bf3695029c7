// The printed sheet's chart, in which each household has a lane across the calendar.
import ../rules/evidence { Entry, Evidence, household_letters }
import ../rules/reports { Day, log_days }
import ../sample/calendar { date_text }

const left = 30
const width = 480
const lane_height = 14

// A picture that's taller than the paper is cut wherever the page ends, so a long chart is in
// blocks.
const lanes_in_block = 26

data Period { first: Day, last: Day }

fn Period.x(self, day: Day) -> Int { left + width * (day - @first) / max(@last - @first, 1) }

// A report that's still open runs to the end of the log.
fn end_of(entry: Entry) -> Day { entry.fixed_on else (log_days - 1) }

fn lane_y(lane: Int) -> Int { lane_height * lane + 8 }

pub view Lanes(evidence: Evidence) {
  period = Period {
    first: evidence.entries.map(it => it.day).min() else return,
    last: evidence.entries.map(end_of).max() else return,
  }

  <figure>
    for block in 0..evidence.households.ceil_div(lanes_in_block) {
      <Block evidence={evidence} period={period} first={block * lanes_in_block}/>
    }
    <figcaption>
      "The chart shows only the listed reports. Each household has a line. A dot is a report, a "
      "diamond is a fault that came back, and a bar is the wait for a repair."
    </figcaption>
  </figure>
}

view Block(evidence: Evidence, period: Period, first: Int) {
  end = min(first + lanes_in_block, evidence.households)
  bottom = lane_y(end - first) + 6

  <svg
    class="lanes"
    viewBox="0 0 {left + width + 8} {bottom + 4}"
    role="img"
    aria-label="Each household's reports over time"
  >
    for household in first..end {
      <text x="0" y={lane_y(household - first) + 3}>{household_letters(household)}</text>
      <path class="lane" d="M{left} {lane_y(household - first)}h{width}"/>
    }
    for at, entry in evidence.entries if first <= entry.household < end key at {
      (x, y) = (period.x(entry.day), lane_y(entry.household - first))
      <path class="wait" d="M{x} {y}H{period.x(end_of(entry))}"/>
      if entry.failed_fix is none {
        <circle cx={x} cy={y} r="3.5"/>
      } else {
        <path class="again" d="M{x} {y - 6}l6 6l-6 6l-6 -6z"/>
      }
    }
    <text x={left} y={bottom}>{date_text(period.first)}</text>
    <text x={left + width} y={bottom} text-anchor="end">{date_text(period.last)}</text>
  </svg>
}
