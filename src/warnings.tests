import ./reading
import ./samples { wendale }

expect find(wendale()).is_empty()

test "a book that was kept on after a merger is pointed out" {
  known = reading.parse("""
    site | Dale | 1600-1700
    archive | RO | Record Office
    parish | A | U
    merge | 1650 | A -> B
    register | A | burials 1600-1660 | RO | A/1
    """)
  expect find(known) == [
    "A/1 has years, such as 1651, when A wasn't a parish, so no village is sent to it for those",
    "no volume is listed for B",
  ]
}

test "a chapel with no volumes is pointed out, and so is a volume of what it didn't record" {
  known = reading.parse("""
    site | Dale | 1600-1700
    archive | RO | Record Office
    village | U
    chapel | C | U | burials 1600-1650; baptisms 1600-1700
    chapel | C | U | burials 1652-1700
    chapel | D | U | burials 1600-1700
    register | C | baptisms 1600-1700; burials 1600-1650, 1652-1700 | RO | C/1
    duplicate | C | baptisms, burials 1600-1700 | RO | C/2
    """)
  expect find(known) == [
    "C/2 has years, such as 1651, when C neither recorded burials as a chapel nor was a parish, so no village is sent to it for those",
    "no volume is listed for D",
  ]
}

test "a chapel has to serve a village in some year, even one outside the site's" {
  (moved, expected) = each((1800, 0), (1801, 1))
  known = reading.parse("""
    site | Dale | 1600-1700
    archive | RO | Record Office
    parish | A | U
    village | V
    transfer | {moved} | -> A | V
    chapel | C | U; V | burials 1600-1650
    chapel | C | U; V | marriages 1800
    chapel | C | U | baptisms 1600-1900
    """)
  expect find(known).count(warning => warning == "C never serves V") == expected
}
