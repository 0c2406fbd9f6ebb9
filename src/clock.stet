// Times within a day, and lengths of time. A day runs from 04:00 to 04:00 the next morning, so that
// a late night belongs to the evening that it began in.
import time
import ./refusal { because }

pub const day_length = 24 * 60
const day_start = 4 * 60
const last_date = time.Date { year: 9999, month: 12, day: 31 }

pub type Minute = Int where 0 <= it <= day_length  // Counted from the start of the day.
pub type Length = Int where 0 <= it <= day_length  // In minutes.

// `to` is the first minute that isn't included.
pub data Span { from: Minute, to: Minute } where from < to

pub fn span_of(from: Int, to: Int) -> Span? {
  if 0 <= from < to <= day_length { Span { from, to } } else { none }
}

pub fn Span.size(self) -> Length { @to - @from }

pub fn Span.contains(self, other: Span) -> Bool { @from <= other.from and other.to <= @to }

pub fn Span.overlaps(self, other: Span) -> Bool { @from < other.to and other.from < @to }

// Returns the same minutes as the fewest spans, in order.
pub fn merge(spans: [Span]) -> List<Span> {
  claim every span in spans {
    any whole in result { whole.contains(span) }
  }

  claim every minute: Minute { has_minute(result, minute) == has_minute(spans, minute) }

  var merged = List<Span>()
  sorted = spans.sorted_by(each => each.from)
  for at, span in sorted {
    invariant every whole in merged {
      every later in sorted[at..] { whole.from <= later.from }
    }

    invariant every minute: Minute {
      if has_minute(merged, minute) { has_minute(spans, minute) }
    }

    if edit merged.last() is some(last) and span.from <= last.to {
      last.to = max(last.to, span.to)
    } else {
      merged.push(span)
    }
  }

  merged
}

pub spec fn has_minute(spans: [Span], minute: Int) -> Bool {
  any span in spans { span.from <= minute < span.to }
}

// Returns the stretches of `whole` that none of `covers` overlaps, in order.
pub fn gaps_in(whole: Span, covers: [Span]) -> List<Span> {
  // Each gap is really uncovered, and any uncovered stretch is inside a single gap.
  claim every gap in result { is_bare(gap, whole, covers) }
  claim every stretch: Span {
    if is_bare(stretch, whole, covers) {
      any gap in result { gap.contains(stretch) }
    }
  }

  var gaps: List<Span> = [whole]
  for cover in covers { gaps = cut_out(gaps, cover) }

  gaps
}

pub spec fn is_bare(stretch: Span, whole: Span, covers: [Span]) -> Bool {
  whole.contains(stretch) and every cover in covers { not cover.overlaps(stretch) }
}

fn cut_out(spans: [Span], cover: Span) -> List<Span> {
  claim every part in result {
    not cover.overlaps(part) and any span in spans { span.contains(part) }
  }

  claim every stretch: Span {
    if not cover.overlaps(stretch) and any span in spans { span.contains(stretch) } {
      any part in result { part.contains(stretch) }
    }
  }

  var parts = List<Span>()
  for span in spans {
    if span.from < cover.from {
      parts.push(Span { from: span.from, to: min(span.to, cover.from) })
    }

    if cover.to < span.to {
      parts.push(Span { from: max(span.from, cover.to), to: span.to })
    }
  }

  parts
}

// The server doesn't know the employer's time zone. Any day before this one is over in all of them.
pub fn first_open_date(now: Moment) -> time.Date { time.date(now - 24h) }

// The dates from Monday to Sunday.
pub fn week_of(date: time.Date) -> List<time.Date> {
  claim every other: time.Date { result.has(other) == (monday_of(other) == monday_of(date)) }
  claim every i in 1..result.size { time.epoch_day(result[i - 1]) < time.epoch_day(result[i]) }

  sunday = date.plus_days(7 - date.weekday()) else last_date
  date.monday().through(sunday)
}

pub spec fn monday_of(date: time.Date) -> Int { time.epoch_day(date) - (date.weekday() - 1) }

// ## Writing

// "+1" marks a time after midnight.
pub fn time_text(minute: Minute) -> Text {
  wall = minute + day_start
  next_day = if wall >= day_length { "+1" } else { "" }
  "{(wall / 60 % 24).zero_pad(2)}:{(wall % 60).zero_pad(2)}{next_day}"
}

pub fn Span.text(self) -> Text { "{time_text(@from)}-{time_text(@to)}" }

pub fn length_text(minutes: Int) -> Text {
  require minutes >= 0

  if minutes < 60 { return "{minutes}m" }
  if minutes % 60 == 0 { "{minutes / 60}h" } else { "{minutes / 60}h{(minutes % 60).zero_pad(2)}m" }
}

pub fn date_text(date: time.Date) -> Text {
  names = ["Monday", "Tuesday", "Wednesday", "Thursday", "Friday", "Saturday", "Sunday"]
  "{names[date.weekday() - 1]} {date}"
}

pub fn dates_text(dates: [time.Date]) -> Text { dates.map(date => date_text(date)).join(", ") }

// ## Reading

fn small_number(digits: Str) -> Int? {
  if digits.size > 4 { none } else { Int(try digits.parse_digits(10)) }
}

// Reads 7, 7:30 or 07:30, with or without "+1" if it's after midnight.
fn read_time(text: Str) -> Minute? {
  (hour_text, minute_text) = text.trim_suffix("+1").cut(':')
  if minute_text is some(digits) and digits.size != 2 { return none }
  hour = try small_number(hour_text)
  minute = try small_number(minute_text else "0")
  wall = hour * 60 + minute
  if minute >= 60 or wall > day_length { return none }
  Minute.of(
    wall - day_start + if wall < day_start or text.ends_with("+1") { day_length } else { 0 }
  )
}

pub fn parse_time(text: Str) -> Minute {
  read_time(text) else fail because("\"{text}\" isn't a time such as 07:30.")
}

pub fn parse_span(text: Str) -> Span {
  (first, some(last)) =
    text.cut('-') else fail because("\"{text}\" isn't a range of times such as 07:30-09:00.")
  from = parse_time(first)
  end = parse_time(last)
  to = if end == 0 { day_length } else { end }
  if to <= from {
    fail because(
      "{text} doesn't end after it starts. A day runs from 04:00 to 04:00 the next morning, so enter what comes after that on the next day."
    )
  }

  Span { from, to }
}

// Reads 45m, 2h, 1h30 or 1h30m, or just 0.
pub fn read_minutes(text: Str) -> Int? {
  if text == "0" { return 0 }
  (hours, some(rest)) = text.cut('h') else return small_number(try text.strip_suffix("m"))
  minutes = if rest.is_empty() { 0 } else { try small_number(rest.trim_suffix("m")) }
  if minutes >= 60 { none } else { 60 * (try small_number(hours)) + minutes }
}

pub fn parse_length(text: Str) -> Length {
  minutes = read_minutes(text.lower_ascii())
    else fail because("\"{text}\" isn't a length such as 45m or 1h30.")
  Length.of(minutes) else fail because("{text} is longer than a day.")
}

pub fn parse_date(text: Str) -> time.Date {
  time.Date.parse(text) else fail because("\"{text}\" isn't a date such as 2027-01-11.")
}
