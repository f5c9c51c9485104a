import ./reading
import ./samples { wendale }

expect find(wendale()).is_empty()

test "a book that was kept on after a merger is pointed out" {
  known = reading.parse("""
    site | Dale | 1600-1700
    archive | RO | Record Office
    parish | A | U
    merge | 1650 | A -> B
    register | A | burials 1600-1660 | RO | A/1
    """)
  expect find(known) == [
    "A/1 has years, such as 1651, when A wasn't a parish, so no village is sent to it for those",
    "no volume is listed for B",
  ]
}
