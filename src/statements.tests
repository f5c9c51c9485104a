import ./samples { name, span }

fn action(line: Str) -> Action {
  some(:change(change)) = parse(line) else panic("that's a change")
  change.action
}

fn mistake(line: Str) -> Text {
  _ = parse(line) catch e { return e.message }
  panic("that's a mistake")
}

test "blank lines and comments say nothing" { expect parse(each("", " \t", " # a | b")) is none }

test "the site, archives and places" {
  expect parse("site | Wendale | 1538-1900") == :site("Wendale", span("1538-1900"))
  expect parse("archive | RO | Record Office") == :archive(name("RO"), "Record Office", none)
  expect parse("Parish|St Mary, Ash|Ash ; Upton")
    == :parish(name("St Mary, Ash"), [name("Ash"), name("Upton")])
  expect parse("village | Moor") == :village(name("Moor"))
}

test "a tab is the only control character that a line may have" {
  expect parse("village\t|\tMoor") == :village(name("Moor"))
  expect mistake("village | Mo{each("\u{0}", "\u{1b}", "\u{92}")}or")
    .starts_with("this line has a stray line break or control character")
}

test "each kind of change" {
  (a, b, v) = (name("A"), name("B"), name("V"))
  expect action("found | 1700 | A") == :found(a, [])
  expect action("split | 1700 | A -> B | V | a note") == :split(a, b, [v])
  expect action("merge | 1700 | A; B -> A") == :merge([a, b], a)
  expect action("transfer | 1700-1710 | A->B | V") == :transfer(a, b, [v])
  expect action("transfer | start of 1700 | -> B | V") == :transfer(none, b, [v])
}

test "each kind in a part of the contents gets each of its spans" {
  sections = parse_sections("baptisms, burials 1600-1610, 1620; Marriages 1605")
  expect sections.map(section => "{section.kind.name} {section.years.label()}") == [
    "baptisms 1600–1610", "baptisms 1620", "burials 1600–1610", "burials 1620", "marriages 1605",
  ]
}

test "a mistake says what was expected" {
  expect mistake("parsh | A").starts_with("expected one of site, archive, parish, ")
  expect mistake(each("site | T", "site | | 1600", "site | T | 1600 | x"))
    == "expected site | TITLE | YEARS"
  expect mistake("site | T | 1900-1538")
    == `expected years such as 1538-1900, but found "1900-1538"`
  expect mistake("parish | A | V; v") == "v is listed twice"
  expect mistake("parish | A | V;") == `expected a name, but found ""`
  expect mistake("split | 1700 | A | V") == `expected PARISH -> PARISH, but found "A"`
  expect mistake("split | 1700 | A -> B; C | V") == `expected one name, but found "B; C"`
  expect mistake("merge | 1700 | -> B") == `expected PARISHES -> PARISH, but found "-> B"`
  expect mistake("found | c1700 | A").starts_with("expected a date such as ")
  expect mistake("archive | A | B | javascript:x")
    == `expected an http or https address, but found "javascript:x"`
}

test "contents that could be misread are refused" {
  expect mistake("register | A | baptisms 1600, burials 1700 | RO | 1")
    == `expected a semicolon before "burials"`
  expect mistake("register | A | baptisms | RO | 1")
    == `expected a kind of record and its years, but found "baptisms"`
  expect mistake("register | A | baptisms 1600 - 1700 | RO | 1").ends_with(`but found "-"`)
}

const lines_with_a_year: List<Text> = [
  "site | T | YEARS",
  "found | DATE | A",
  "split | DATE | A -> B | V",
  "merge | DATE | A -> B",
  "transfer | DATE | A -> B | V",
  "chapel | A | V | burials YEARS",
  "register | A | burials YEARS | RO | 1",
  "duplicate | A | baptisms 1600; burials 1700-1742, YEARS | RO | 1",
]

type Number = Int where 0 <= it <= 9999

fn check_year_everywhere(number: Number) {
  for year in ["{number}", number.zero_pad(4)] {
    for written in [year, "{year}-9999", "1000–{year}", "start of {year}"] {
      for template in lines_with_a_year {
        if written.starts_with("start") and not template.contains("DATE") { continue }

        line = template.replace("DATE", written).replace("YEARS", written)
        if number >= 1000 {
          expect parse(line) is not none
        } else {
          expect mistake(line) == "years are written in full, from 1000 on, but found \"{year}\""
        }
      }
    }
  }
}

test "wherever a year stands, it's refused just if it's below 1000" (number: Number) {
  check_year_everywhere(number)
}

test "the same holds at each length of a year" {
  check_year_everywhere(each(0, 1, 45, 999, 1000, 9999))
}

test "a chapel's line" {
  sections = parse_sections("burials 1700")
  expect parse("Chapel | C | U; V | burials 1700 | Of ease") == :chapel(ChapelLine {
    name: name("C"),
    villages: [name("U"), name("V")],
    sections,
    note: "Of ease",
  })

  expect mistake(
    each("chapel | C | U", "chapel | C | | burials 1700", "chapel | C | U | burials 1700 | a | b")
  ) == "expected chapel | CHAPEL | VILLAGES | CONTENTS [| NOTE]"
  expect mistake("chapel | C | U; u | burials 1700") == "u is listed twice"
}

test "an alias line" {
  expect parse("Alias | U | V ; W; v") == :alias(name("U"), [name("V"), name("W"), name("v")])
  expect mistake(each("alias | U", "alias | U |", "alias | | V", "alias | U | V | W"))
    == "expected alias | VILLAGE | OTHER NAMES"
  expect mistake(each("alias | U | ;", "alias | U | V;")) == `expected a name, but found ""`
  expect mistake("alias | U; V | W") == `expected one name, but found "U; V"`
}
