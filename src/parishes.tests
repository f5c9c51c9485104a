import ./reading
import ./samples { parish }

const restored = """
  site | Dale | 1600-1700
  archive | RO | Record Office
  parish | A | U
  parish | B | V
  village | W
  merge | 1650 | B -> A
  split | 1660-1662 | A -> B | V
  register | B | burials 1620-1690 | RO | B/1
  """

test "a parish lists each stay of each of its villages" {
  listed = members(reading.parse(restored)).map(list => list.map(member => Int(member.village)))
  expect listed[0] == [0, 1] and listed[1] == [1, 1]
}

test "the years when a parish didn't exist aren't a gap in its books" {
  table = parish_rows(reading.parse(restored), parish(1), :burials)
  expect table.map(row => "{row.years.label()} {row.sources.map(source => source.volumes)}")
    == ["1600–1619 [[]]", "1620–1650 [[0]]", "1651–1659 []", "1660–1690 [[0]]", "1691–1700 [[]]"]
}
