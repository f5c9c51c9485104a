// Years, runs of years, and the dates of changes, which may be uncertain.
import unicode

pub const earliest = 1000
pub const latest = 9999

pub type Year = Int where earliest <= it <= latest

// A change at the start of the earliest year leaves the old state of things in the year before.
pub type LastOldYear = Int where earliest - 1 <= it <= latest

// A year that's too early to be anything but a slip or an abbreviation.
pub data ShortYear { digits: Text }

// A run of years that includes both of its ends.
pub data Span { first: Year, last: Year } where first <= last

pub const all_years = Span { first: earliest, last: latest }

pub fn Span.has(self, year: Int) -> Bool { @first <= year <= @last }

pub fn Span.size(self) -> Int { @last - @first + 1 }

// The part of the span that lies from `first` to `last`.
pub fn Span.clipped(self, first: Int, last: Int) -> Span? {
  (low, high) = (max(first, @first), min(last, @last))
  if low <= high { Span { first: low, last: high } } else { none }
}

// The parts of the span that lie before the other and after it.
pub fn Span.without(self, other: Span) -> List<Span> {
  [@clipped(@first, other.first - 1), @clipped(other.last + 1, @last)].filter_map(part => part)
}

pub fn Span.label(self) -> Text {
  if @first == @last { "{@first}" } else { "{@first}–{@last}" }
}

pub spec fn includes(spans: [Span], year: Int) -> Bool {
  any span in spans { span.first <= year <= span.last }
}

// The same years in order, as runs that neither overlap nor touch.
pub fn joined(spans: [Span]) -> List<Span> {
  claim every year: Int { includes(result, year) == includes(spans, year) }

  var runs = List<Span>()
  sorted = spans.sorted_by(span => span.first)
  for at, span in sorted {
    invariant every year: Int { includes(runs, year) == includes(sorted[..at], year) }
    invariant runs.last() is not some(run) or (at > 0 and run.first <= sorted[at - 1].first)

    if runs.last() is some(run) and span.first <= run.last + 1 {
      runs[runs.size - 1] = Span { first: run.first, last: max(run.last, span.last) }
    } else {
      runs.push(span)
    }
  }

  runs
}

// The years that are in both lists.
pub fn shared(one: [Span], other: [Span]) -> List<Span> {
  claim every year: Int {
    includes(result, year) == (includes(one, year) and includes(other, year))
  }

  one.flat_map(span => other.filter_map(part => span.clipped(part.first, part.last)))
}

// When a change took effect. The new state of things may hold as early as `first_new`, and the old
// one as late as `last_old`. Only a change at the very start of a year leaves no year to both.
pub data Date { first_new: Year, last_old: LastOldYear } where first_new <= last_old + 1

pub fn Date.is_doubtful(self, year: Int) -> Bool { @first_new <= year <= @last_old }

// Whether a change on this date can come after one on `earlier`, with neither date ruling out a
// part of the other.
pub fn Date.can_follow(self, earlier: Date) -> Bool {
  earlier.first_new <= @first_new and earlier.last_old <= @last_old
}

// Whether this date begins after the other's first year, and ends before its last.
pub fn Date.is_inside(self, outer: Date) -> Bool {
  outer.first_new < @first_new and @last_old < outer.last_old
}

// Unlike a date that's inside this one, the other may share its first year or its last.
pub fn Date.contains(self, other: Date) -> Bool {
  @first_new <= other.first_new and other.last_old <= @last_old
}

// The part of the span that may lie after one date and before another. A date that's none lies
// beyond the known history.
pub fn Span.possibly_between(self, start: Date?, end: Date?) -> Span? {
  @clipped(start?.first_new else @first, end?.last_old else @last)
}

// The same, without the doubtful years of either date.
pub fn Span.certainly_between(self, start: Date?, end: Date?) -> Span? {
  first = if start is some(date) { date.last_old + 1 } else { @first }
  last = if end is some(date) { date.first_new - 1 } else { @last }
  @clipped(first, last)
}

// The date as it's said in a sentence.
pub fn Date.phrase(self) -> Text {
  if @last_old < @first_new { return "at the start of {@first_new}" }
  if @last_old == @first_new { "in {@first_new}" } else { "between {@first_new} and {@last_old}" }
}

fn parse_year(text: Str) -> Year? {
  digits = unicode.trim(text)
  number = try digits.parse_digits(10)
  if number < earliest { fail ShortYear { digits } }
  Year.of(number)
}

// Reads "1720" or "1720-1745", with a hyphen or an en dash.
pub fn parse_span(text: Str) -> Span? {
  hyphenated = text.replace("–", "-")
  (start, end) = hyphenated.cut('-')
  first = try parse_year(start)
  last = try parse_year(end else start)
  if first <= last { Span { first, last } } else { none }
}

// Reads "1720", "1720-1745" or "start of 1720".
pub fn parse_date(text: Str) -> Date? {
  if text.strip_prefix("start of ") is some(rest) {
    year = try parse_year(rest)
    return Date { first_new: year, last_old: year - 1 }
  }

  span = try parse_span(text)
  Date { first_new: span.first, last_old: span.last }
}
