// Hours that repeat each week, such as when a class meets or when a learner can come.

const minutes_per_day = 24 * 60
pub const minutes_per_week = 7 * minutes_per_day
const day_names: [Str; 7] = ["Mon", "Tue", "Wed", "Thu", "Fri", "Sat", "Sun"]

// Minutes since Monday began.
pub type Minute = Int where 0 <= it <= minutes_per_week

// The end isn't included, so a class that ends at 12:00 doesn't overlap one that starts then.
pub data Span { start: Minute, end: Minute } where start < end

// Spans are kept in order, with a gap between them, so the same minutes make the same value.
pub type Hours { pub readonly spans: List<Span> }
  claim every i, early in @spans {
    every j, late in @spans {
      if i < j { early.end < late.start }
    }
  }

pub Hours is Equal

// The spans may overlap, and come in any order.
pub fn Hours.of(spans: [Span]) -> Hours {
  claim every minute: Int { result.has(minute) == any_has(spans, minute) }

  sorted = spans.sorted_by(span => span.start)
  var merged = List<Span>()
  for at, span in sorted {
    invariant every minute: Int { any_has(merged, minute) == any_has(sorted[..at], minute) }

    spec before = merged
    if merged.last() is some(last) and span.start <= last.end {
      prove last.start <= span.start
      merged[merged.size - 1] = Span { start: last.start, end: max(last.end, span.end) }
    } else {
      merged.push(span)
    }

    prove every minute: Int {
      if any_has(before, minute) { any_has(merged, minute) }
    }

    prove every minute in span.start..span.end { any_has(merged, minute) }
    prove every minute: Int {
      if any_has(merged, minute) { any_has(before, minute) or span.start <= minute < span.end }
    }
  }

  Hours { spans: merged }
}

spec fn any_has(spans: [Span], minute: Int) -> Bool {
  any span in spans { span.start <= minute < span.end }
}

pub fn Hours.union(self, other: Hours) -> Hours { Hours.of(@spans + other.spans) }

pub fn Hours.is_empty(self) -> Bool { @spans.is_empty() }

pub fn Hours.has(self, minute: Int) -> Bool { @spans.any(span => span.start <= minute < span.end) }

pub fn Hours.covers(self, other: Hours) -> Bool {
  claim result == every minute: Int {
    if other.has(minute) { @has(minute) }
  }

  for inner in other.spans {
    at = @spans.find_where(span => span.start <= inner.start < span.end) else {
      prove other.has(inner.start) and not @has(inner.start)
      return false
    }

    // There's always a gap after a span, so the next one can't help.
    if @spans[at].end < inner.end {
      prove other.has(@spans[at].end) and not @has(@spans[at].end)
      return false
    }
  }

  true
}

pub fn Hours.overlaps(self, other: Hours) -> Bool {
  claim result == any minute: Int { @has(minute) and other.has(minute) }

  for span in @spans {
    for each in other.spans {
      first_shared = max(span.start, each.start)
      if first_shared < min(span.end, each.end) {
        prove @has(first_shared) and other.has(first_shared)
        return true
      }
    }
  }

  false
}

type Day = Int where 0 <= it < 7
type TimeOfDay = Int where 0 <= it <= minutes_per_day

fn read_time(text: Str) -> TimeOfDay? {
  (hour_text, some(minute_text)) = text.trim().cut(':') else return none
  if hour_text.size > 2 or minute_text.size != 2 { return none }
  hour = try hour_text.parse_digits(10)
  minute = try minute_text.parse_digits(10)
  if hour > 24 or minute > 59 { return none }
  TimeOfDay.of(hour * 60 + minute)
}

fn read_days(text: Str) -> List<Day>? {
  var days = List<Day>()
  for entry in text.split(',') {
    (first_name, last_name) = entry.cut('-')
    first = try read_day(first_name)
    last = try read_day(last_name else first_name)
    if first > last { return none }
    for day in first..=last { days.push(day) }
  }

  days
}

fn read_day(name: Str) -> Day? {
  day_names.find_where(each => each.equals_no_case_ascii(name.trim()))
}

fn time_text(time: TimeOfDay) -> Text { "{(time / 60).zero_pad(2)}:{(time % 60).zero_pad(2)}" }

fn days_text(days: [Day]) -> Text {
  var runs = List<Text>()
  for first in days {
    if days.any(day => day == first - 1) { continue }
    var last = first
    while days.any(day => day == last + 1) { last += 1 }
    runs.push(
      if first == last { "{day_names[first]}" } else { "{day_names[first]}-{day_names[last]}" }
    )
  }

  runs.join(",")
}

pub Hours is Shown {
  // Days with the same times are written together, as in "Mon-Wed,Fri 09:00-12:15".
  fn text(self) -> Text {
    var days_by_times = Map<Text, List<Day>>()
    for day in 0..7 {
      midnight = day * minutes_per_day
      for span in @spans {
        start = max(span.start - midnight, 0)
        end = min(span.end - midnight, minutes_per_day)
        if start < end {
          days_by_times.get_or_insert("{time_text(start)}-{time_text(end)}", []).push(day)
        }
      }
    }

    days_by_times.map((times, days) => "{days_text(days)} {times}").join("; ")
  }
}

pub Hours is FromText {
  misfit = "must be days and times, such as Mon-Wed,Fri 09:00-12:15; Sat 10:00-13:00"

  // Reads hours such as "Mon-Wed,Fri 09:00-12:15; Sat 10:00-13:00". A blank text is no hours.
  fn read(text: Str) -> Hours? {
    var spans = List<Span>()
    for entry in text.split(';') {
      if entry.is_blank() { continue }
      at = try entry.bytes.find_where(byte => byte.is_digit())
      (start_text, end_text) = entry[at..].cut('-')
      start = try read_time(start_text)
      end = try read_time(try end_text)
      if start >= end { return none }
      for day in try read_days(entry[..at]) {
        spans.push(Span { start: day * minutes_per_day + start, end: day * minutes_per_day + end })
      }
    }

    Hours.of(spans)
  }
}
