import ./samples

fn problems(file: [u8]) -> List<(Int?, Text)> {
  _ = parse(file) catch e {
    return e.problems.map(problem => (problem.line, problem.message))
  }

  []
}

const site = "site | Dale | 1600-1900\n"

test "lines may come in any order" {
  known = parse("""
    register | C | baptisms 1750-1800 | RO | C/1
    merge | 1750 | B -> C
    split | 1700 | A -> B | Upton
    parish | A | Upton
    archive | RO | Record Office
    site | Dale | 1600-1900
    """)
  expect known.villages[0].stays().map(stay => known.parish_name(stay.parish)) == ["A", "B", "C"]
  expect known.parishes.map(parish => parish.volumes.size) == [0, 0, 1]
}

const two_parishes = "{site}parish | A | U\nparish | B | V\n"

// The parishes that U has been in after these changes.
fn path(changes: [Str]) -> Text {
  known = parse(two_parishes + changes.join("\n"))
  known.villages[0].stays().map(stay => known.parish_name(stay.parish)).join("")
}

test "changes on one date may come in either order" {
  (first, second, expected) = each(
    ("found | 1842 | C", "transfer | 1842 | A -> C | U", "AC"),
    ("transfer | 1842 | A -> B | U", "split | 1842 | B -> C | U", "ABC"),
    ("transfer | 1842 | A -> B | U", "merge | 1842 | A -> C", "AB"),
    ("transfer | 1842 | A -> B | U", "merge | 1842 | B -> C", "ABC"),
    ("merge | 1842 | A -> C", "transfer | 1842 | C -> B | U", "ACB"),
    ("merge | 1842 | A -> B", "merge | 1842 | B -> C", "ABC"),
    ("split | 1842 | B -> C | V", "merge | 1842 | A -> C", "AC"),
  )
  expect path([first, second]) == expected
  expect path([second, first]) == expected
}

test "the lines' order decides if a parish is both founded and ended on one date" {
  (found, join, end) = ("found | 1842 | C", "merge | 1842 | A -> C", "merge | 1842 | C -> B")
  expect path([found, join, end]) == "ACB"
  expect path([found, end, found, join]) == "AC"
}

test "a change doesn't wait for one of another date" {
  expect problems(
    "{two_parishes}transfer | 1842 | A -> C | U\nfound | {each("1843", "1842-1843")} | C"
  ) == [(4, "no parish called C has been founded by then")]
}

test "a mistake is reported along with the changes that it holds up, but no later ones" {
  expect problems(
    two_parishes + """
      transfer | 1842 | A -> C | U
      merge | 1842 | B -> A
      split | 1842 | B -> C | W
      transfer | 1850 | C -> A | U
      """
  )
    == [
      (4, "no parish called C has been founded by then"),
      (6, "no parish or village line lists a village called W"),
    ]
}

test "mergers that wait for each other are refused" {
  expect problems("{two_parishes}merge | 1842 | A -> B\nmerge | 1842 | {each("B -> A", "A -> C")}")
    == [(5, "A has been merged away by then, on line 4")]
}

test "a file from Windows is read" {
  expect parse("\u{feff}site | Dale | 1600-1900\r\nvillage | U\r\n").villages[0].name.text == "U"
  expect problems(concat([site, "village | M", [0xfc], "nster"])) == [(2, "this isn't UTF-8 text")]
}

test "a change isn't lost behind a comment that ends in a carriage return alone" {
  expect problems("{two_parishes}# From the tithe books\rtransfer | 1750 | A -> B | U")
    == [(4, "this line has a stray line break or control character (U+000D) inside it")]
}

test "however a line ends, the history means the same or is refused at that line" {
  lines = samples.wendale_file.split('\n').list()
  line = each(1..lines.size)
  ending = each("\r\n", "\r", "\u{b}", "\u{c}", "\u{85}", "\u{2028}", "\u{2029}")
  known = parse(concat([lines[..line].join("\n"), ending, lines[line..].join("\n")])) catch e {
    expect e.problems.map(problem => problem.line) == [line] and ending != "\r\n"
    return
  }

  expect samples.files(known) == samples.files(samples.wendale())
}

test "there has to be one site line" {
  expect problems("") == [(none, "expected a line such as: site | Our parishes | 1538-1900")]
  expect problems(site + site) == [(2, "there's already a site line")]
}

test "every malformed line is reported" {
  expect problems("{site}village\n\nvillage | ?")
    == [(2, "expected village | VILLAGE"), (4, `expected a name, but found "?"`)]
}

test "a line that isn't UTF-8 doesn't hide the other malformed lines" {
  expect problems(concat([site, "village\nvillage | M", [0xfc], "nster\nvillage | ?"])) == [
    (2, "expected village | VILLAGE"),
    (3, "this isn't UTF-8 text"),
    (4, `expected a name, but found "?"`),
  ]
}

type Damage = encoding | line_break | keyword | field_count | name

test "just the malformed lines are reported, in any mixture" (lines: List<Damage?>) {
  var file = copy site.bytes, malformed = List<Int?>()
  for at, line in lines {
    file += match line {
      none => concat(["village | V{at}"])
      some(:encoding) => concat(["village | V", [0xfc]])
      some(:line_break) => concat(["village | V\rW"])
      some(:keyword) => concat(["hamlet | V"])
      some(:field_count) => concat(["village"])
      some(:name) => concat(["village | ?"])
    }

    file.push('\n')
    if line is not none { malformed.push(at + 2) }
  }

  expect problems(file).map(problem => problem.0) == malformed
}

test "a mistyped year is reported along with the other malformed lines" {
  expect problems("""
    site | Dale | 999-1800
    transfer | 174 | Ash -> Elm | Upton
    village
    register | Ash | burials 1700-1742, 60-99 | RO | Ash/1
    """)
    == [
      (1, `years are written in full, from 1000 on, but found "999"`),
      (2, `years are written in full, from 1000 on, but found "174"`),
      (3, "expected village | VILLAGE"),
      (4, `years are written in full, from 1000 on, but found "60"`),
    ]
}

test "the year 1000 is accepted, and so is any number in a name, a reference or a note" {
  expect problems("""
    site | Dale 12 | 1000-1800
    archive | 7 | Room 7
    parish | Ash | Ash; 174
    parish | Elm | Elm
    transfer | start of 1000 | Ash -> Elm | 174 | See folio 174
    register | Ash | burials 1000-1742 | 7 | 60-99 | Box 3
    """)
    .is_empty()
}

test "a pasted name in a merger doesn't found a second parish of that name" {
  pasted = each("King‘s Newton", "King's New\u{ad}ton")
  expect path(["parish | King's Newton", "merge | 1750 | A -> {pasted}"]) == "AKing's Newton"
}

test "every repeated name is reported" {
  expect problems(
    "{site}parish | St Ann | U\nparish | St. Ann\nvillage | u\narchive | R | X\narchive | R | Y"
  )
    == [
      (3, "there's already a parish called St. Ann"),
      (4, "there's already a village called u"),
      (6, "there's already an archive with the code R"),
    ]
}

test "a volume needs a known parish and a known archive" {
  expect problems(
    "{site}parish | A\nregister | B | burials 1700 | R | 1\nduplicate | A | burials 1700 | R | 1"
  ) == [(3, "there's no parish called B"), (4, "there's no archive with the code R")]
}

test "every keyword is offered for an unknown one, whatever lines the history has" {
  offered = "site, archive, parish, village, found, split, merge, transfer, chapel, alias, register, duplicate"
  expect problems(
    "{site}chaple | C | U | burials 1700\n{each("", " Chapel | C | U | burials 1700")}"
  ) == [(2, "expected one of {offered}, but found \"chaple\"")]
}

test "each chapel line with an unknown village or another first village is reported" {
  expect problems(
    two_parishes + """
      chapel | C | U; W | burials 1700
      chapel | c | V; U | burials 1710
      chapel | C | U; V | burials 1720
      chapel | D | X | burials 1720
      """
  )
    == [
      (4, "no parish or village line lists a village called W"),
      (5, "C stands in U, as its first line says, so U has to come first here too"),
      (7, "no parish or village line lists a village called X"),
    ]
}

test "a chapel line is refused for just the years in which it's certainly a parish" {
  year = each(1000, 1700, 1705, 1706, 1749, 1750, 1751, 1799, 1800, 9999)
  found = problems(
    two_parishes + """
      chapel | C | U | burials {year}
      split | 1700-1705 | A -> C | U
      merge | 1750 | C -> A
      found | start of 1800 | C
      """
  )
  if 1706 <= year <= 1749 or year >= 1800 {
    expect found == [(4, "C is a parish in {year}, so it can't be a chapel then")]
  } else {
    expect found.is_empty()
  }
}

test "a change treats a chapel just as if it had no chapel line" {
  chapel = "chapel | C | U | burials 1600-1750"
  expect path([chapel, each("split | 1750 | A -> C | U", "merge | 1750 | A -> C")]) == "AC"
  expect path([chapel, "found | 1750 | C", "transfer | 1760 | A -> C | U"]) == "AC"
  expect problems(
    "{two_parishes}{chapel}\n{each("transfer | 1700 | A -> C | U", "merge | 1700 | C -> A")}"
  ) == [(5, "no parish called C has been founded by then")]
}

// The other names that U has after these lines.
fn other_names(lines: [Str]) -> List<Text> {
  parse(two_parishes + lines.join("\n")).villages[0].other_names.map(name => name.text)
}

test "alias lines add up, and drop a repeated name or the village's own" {
  expect other_names(["alias | U | Up End; u; UP-END", "alias | u | up end; Upend"])
    == ["Up End", "Upend"]
  expect other_names(["alias | U | u"]).is_empty()
}

test "an alias line has to begin with a village's own name, wherever it stands" {
  first = each("Up", "A", "C", "Oak", "W")
  others = "alias | U | Up\nchapel | C | U | burials 1700\nmerge | 1750 | A -> Oak\n"
  (before, after, line) = each((others, "", 7), ("", others, 4))
  expect problems("{two_parishes}{before}alias | {first} | Other\n{after}") == [
    (
      line,
      "an alias line begins with a village's own name, but no parish or village line lists a village called {first}",
    ),
  ]
}

test "two villages can't share a name" {
  expect problems("{two_parishes}alias | U | v") == [(4, "v is already a name of the village V")]
  expect problems("{two_parishes}alias | U | W\nvillage | W")
    == [(4, "W is already a name of the village W")]
  expect problems("{two_parishes}alias | U | New Town\nalias | V | new-town")
    == [(5, "new-town is already a name of the village U")]
}

test "a change may give a village by another name, even one that a parish has" {
  other = each("Up", "A", "B")
  change = each("transfer | 1750 | A -> C", "split | 1750 | A -> C")
  founding = if change.starts_with("transfer") { "parish | C" } else { "" }
  expect path(["{change} | {other}", founding, "alias | U | {other}"]) == "AC"
}

test "a village's other name isn't one of the parish that's named after it" {
  start = "{two_parishes}parish | U\nalias | U | Up\n"
  expect problems("{start}transfer | 1750 | A -> Up | U")
    == [(6, "no parish called Up has been founded by then")]
  expect problems("{start}archive | R | X\nregister | Up | burials 1700 | R | 1")
    == [(7, "there's no parish called Up")]
}

test "a line can't list one village under two names, and hears both as it spelled them" {
  spellings: [Str] = ["W", "wick", "WYKE"]
  (first, second) = (each(spellings), each(spellings))
  if first == second { return }
  both = each("{first}; {second}", "X; {first}; {second}", "{first}; X; {second}")
  (home, line) = each(
    ("village | W\nvillage | X", "found | 1750 | C | BOTH"),
    ("parish | D | W; X\n", "split | 1750 | D -> C | BOTH"),
    ("parish | D | W; X\n", "transfer | 1750 | D -> B | BOTH"),
    ("parish | D | W; X\n", "chapel | C | BOTH | burials 1750"),
  )
  expect problems("{two_parishes}{home}\nalias | W | Wick; Wyke\n{line.replace("BOTH", both)}")
    == [(7, "W is listed twice, as {first} and as {second}")]
}
