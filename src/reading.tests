fn problems(file: [u8]) -> List<(Int?, Text)> {
  _ = parse(file) catch e {
    return e.problems.map(problem => (problem.line, problem.message))
  }

  []
}

const site = "site | Dale | 1600-1900\n"

test "lines may come in any order" {
  known = parse("""
    register | C | baptisms 1750-1800 | RO | C/1
    merge | 1750 | B -> C
    split | 1700 | A -> B | Upton
    parish | A | Upton
    archive | RO | Record Office
    site | Dale | 1600-1900
    """)
  expect known.villages[0].stays().map(stay => known.parish_name(stay.parish)) == ["A", "B", "C"]
  expect known.parishes.map(parish => parish.volumes.size) == [0, 0, 1]
}

test "changes on one date are played in the order of their lines" {
  (found, transfer) = ("found | 1700 | B\n", "transfer | 1700 | A -> B | U\n")
  expect problems("{site}parish | A | U\n{found}{transfer}").is_empty()
  expect problems("{site}parish | A | U\n{transfer}{found}")
    == [(3, "no parish called B has been founded by then")]
}

test "a file from Windows is read" {
  expect parse("\u{feff}site | Dale | 1600-1900\r\nvillage | U\r\n").villages[0].name.text == "U"
  expect problems(concat([site, "village | M", [0xfc], "nster"])) == [(2, "this isn't UTF-8 text")]
}

test "there has to be one site line" {
  expect problems("") == [(none, "expected a line such as: site | Our parishes | 1538-1900")]
  expect problems(site + site) == [(2, "there's already a site line")]
}

test "every malformed line is reported" {
  expect problems("{site}village\n\nvillage | ?")
    == [(2, "expected village | VILLAGE"), (4, `expected a name, but found "?"`)]
}

test "every repeated name is reported" {
  expect problems(
    "{site}parish | St Ann | U\nparish | St. Ann\nvillage | u\narchive | R | X\narchive | R | Y"
  )
    == [
      (3, "there's already a parish called St. Ann"),
      (4, "there's already a village called u"),
      (6, "there's already an archive with the code R"),
    ]
}

test "a volume needs a known parish and a known archive" {
  expect problems(
    "{site}parish | A\nregister | B | burials 1700 | R | 1\nduplicate | A | burials 1700 | R | 1"
  ) == [(3, "there's no parish called B"), (4, "there's no archive with the code R")]
}
