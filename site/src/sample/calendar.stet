// The dates of the log's days.
import time
import ../rules/reports { Day, log_days }

const first_day = time.Date { year: 2025, month: 1, day: 1 }

const month_names = [
  "Jan", "Feb", "Mar", "Apr", "May", "Jun", "Jul", "Aug", "Sep", "Oct", "Nov", "Dec",
]

pub fn date_of(day: Day) -> time.Date { time.Date.from_day_number(first_day.day_number() + day) }

pub fn parse_day(text: Str) -> Day? {
  date = try time.Date.parse(text)
  Day.of(date.day_number() - first_day.day_number())
}

pub fn month_text(day: Day) -> Text {
  date = date_of(day)
  "{month_names[date.month - 1]} {date.year}"
}

pub fn date_text(day: Day) -> Text { "{date_of(day).day} {month_text(day)}" }

// The log's dates that are written like this, with or without the day, in either letter case.
pub fn dates_written(text: Str) -> List<time.Date> {
  var found = List<time.Date>()
  for day in 0..log_days {
    if text.equals_no_case_ascii(date_text(day)) or text.equals_no_case_ascii(month_text(day)) {
      found.push(date_of(day))
    }
  }

  found
}

expect dates_written("5 MAR 2026") == [time.Date { year: 2026, month: 3, day: 5 }]
expect dates_written("feb 2026").size == 28 and dates_written("703 Mar 2026").is_empty()
expect date_text(0) == "1 Jan 2025" and date_text(729) == "31 Dec 2026"
expect parse_day("2026-01-01") == 365 and parse_day("2027-01-01") is none
