// The dates of the log's days.
import time
import ../rules/reports { Day }

const first_day = time.Date { year: 2025, month: 1, day: 1 }

const month_names = [
  "Jan", "Feb", "Mar", "Apr", "May", "Jun", "Jul", "Aug", "Sep", "Oct", "Nov", "Dec",
]

pub fn date_of(day: Day) -> time.Date { time.Date.from_day_number(first_day.day_number() + day) }

pub fn parse_day(text: Str) -> Day? {
  date = try time.Date.parse(text)
  Day.of(date.day_number() - first_day.day_number())
}

pub fn month_text(day: Day) -> Text {
  date = date_of(day)
  "{month_names[date.month - 1]} {date.year}"
}

pub fn date_text(day: Day) -> Text { "{date_of(day).day} {month_text(day)}" }

expect date_text(0) == "1 Jan 2025" and date_text(729) == "31 Dec 2026"
expect parse_day("2026-01-01") == 365 and parse_day("2027-01-01") is none
