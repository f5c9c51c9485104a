fn date(text: Str) -> Date { parse_date(text) else panic("that's a date") }

test "a span is one year or two" {
  expect parse_span("1720") == Span { first: 1720, last: 1720 }
  expect parse_span(each("1720-1745", "1720 – 1745")) == Span { first: 1720, last: 1745 }
}

test "what isn't a span is refused" {
  expect parse_span(each("", "10000", "1745-1740", "1740-", "-1740", "1740-1741-1742", "c1740"))
    is none
  expect parse_span(each("0", "1740-45", "1-2-3")) fails ShortYear { .. }
  expect parse_span("99999999999999999999999") is none
}

test "a span's label reads back" (span: Span) { expect parse_span(span.label()) == span }

test "the doubtful years of a date include both of its ends" {
  year = each(1735..1750)
  expect date("1740-1745").is_doubtful(year) == (1740 <= year <= 1745)
  expect date("1740").is_doubtful(year) == (year == 1740)
  expect not date("start of 1740").is_doubtful(year)
}

test "dates may overlap or tie, but one can't lie inside another" {
  expect date(each("1740-1750", "1745-1755", "1750", "1760")).can_follow(date("1740-1750"))
  expect not date(each("1745", "1730-1760", "start of 1750")).can_follow(date("1740-1750"))
}

expect date("start of 1740").phrase() == "at the start of 1740"
expect date("1740").phrase() == "in 1740"
expect date("1740-1745").phrase() == "between 1740 and 1745"

test "joined spans are in order, with a year or more between them" (spans: List<Span>) {
  runs = joined(spans)
  expect every at in 1..runs.size { runs[at - 1].last + 1 < runs[at].first }
}

test "spans are joined if they overlap or touch" {
  spans = ["1722", "1700-1710", "1702-1703", "1711-1720"].filter_map(text => parse_span(text))
  expect joined(spans).map(run => run.label()) == ["1700–1720", "1722"]
}
