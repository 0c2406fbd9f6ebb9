import ./refusal { Refusal }

test "every time reads back as it's written" {
  for minute in 0..=day_length { expect parse_time(time_text(minute)) == minute }
}

test "every length reads back as it's written" {
  for minutes in 0..=day_length { expect parse_length(length_text(minutes)) == minutes }
}

test "a span can run past midnight, up to the end of the day" {
  expect parse_span("7-9:30").text() == "07:00-09:30"
  expect parse_span("22:00-24:00").text() == "22:00-00:00+1"
  expect parse_span("22:00-01:30").size() == 210
  expect parse_span("04:00-04:00").size() == day_length
}

test "a span that's backward, empty or malformed is refused" {
  text = each("9-8", "9-9", "22-07", "7", "7-", "7:5-9", "7:60-9", "7-25", "7-9+1", "-7-9", "+7-9")
  expect parse_span(text) fails Refusal { .. }
}

test "a length needs its unit, and fits in a day" {
  expect parse_length("1H30") == 90 and parse_length("90m") == 90
  text = each("30", "h", "m", "1h60", "1hm", "-5m", "1.5h", "24h1", "99999999999999999999h")
  expect parse_length(text) fails Refusal { .. }
}

test "merging keeps the same minutes, in spans that don't touch" (spans: List<Span>, at: Minute) {
  merged = merge(spans)
  expect merged.any(span => span.from <= at < span.to)
    == spans.any(span => span.from <= at < span.to)
  for i in 1..merged.size { expect merged[i - 1].to < merged[i].from }
}

test "the gaps are the minutes that nothing covers" (whole: Span, covers: List<Span>) {
  gaps = gaps_in(whole, covers)
  for at in 0..day_length {
    is_bare = whole.from <= at < whole.to and not covers.any(span => span.from <= at < span.to)
    expect gaps.any(span => span.from <= at < span.to) == is_bare
  }

  for i in 1..gaps.size { expect gaps[i - 1].to < gaps[i].from }
}

fn week_text(date: Str) -> Text { week_of(parse_date(date)).map(day => "{day.day}").join(" ") }

test week_text {
  "2026-12-28" => "28 29 30 31 1 2 3"
  "2027-01-03" => "28 29 30 31 1 2 3"
  "2028-02-29" => "28 29 1 2 3 4 5"
  "0000-01-01" => "1 2"
  "9999-12-31" => "27 28 29 30 31"
}

test "yesterday is still open, right up to midnight in UTC" {
  midnight = parse_date("2027-01-13").start_of_day()
  expect first_open_date(midnight - 1ms) == parse_date("2027-01-11")
  expect first_open_date(midnight) == parse_date("2027-01-12")
}
