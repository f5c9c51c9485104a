// Short ways for tests to write the parts of a history.
import ./history { Archive, ArchiveId, History, Parish, ParishId }
import ./names { Name }
import ./reading
import ./site { File }
import ./villages { Move }
import ./volumes { Form, Kind, Section, Volume }
import ./years { Span }

pub fn name(text: Str) -> Name { names.parse(text) else panic("that's a name") }

pub fn span(text: Str) -> Span {
  (years.parse_span(text) catch _ { none }) else panic("that's a span")
}

pub fn parish(number: Size) -> ParishId {
  known = History { period: span("1600"), parishes: List.filled(3, Parish { name: name("P") }) }
  ParishId.at(known.parishes, number)
}

pub fn transfer(date: Str, to: Size) -> Move {
  Move {
    date: (years.parse_date(date) catch _ { none }) else panic("that's a date"),
    cause: :transfer,
    to: parish(to),
  }
}

pub fn volume(form: Form, kind: Kind, spans: Str) -> Volume {
  known = History { period: span("1600"), archives: [Archive { name: "Record Office" }] }
  sections = spans.words().map(text => Section { kind, years: span(text) })
  Volume { form, sections, archive: ArchiveId.at(known.archives, 0), reference: "P1" }
}

pub const wendale_file: [u8] = embed "../example/wendale.txt"

pub fn wendale() -> History { reading.parse(wendale_file) }

pub const chapel_then_parish = """
  site | Dale | 1700-1900
  archive | RO | Record Office
  parish | Ash | Ash; Brook; Mill
  parish | Elm | Elm
  chapel | St Anne | Brook; Mill | baptisms 1720-1850; marriages 1720-1753, 1837-1850
  transfer | 1800-1805 | Ash -> Elm | Mill
  split | 1850 | Ash -> St Anne | Brook
  register | Ash | baptisms, marriages, burials 1700-1900 | RO | Ash/1
  register | Elm | baptisms, marriages, burials 1700-1900 | RO | Elm/1
  register | St Anne | baptisms 1720-1849; marriages 1720-1753, 1837-1849 | RO | Anne/1
  register | St Anne | baptisms, marriages, burials 1850-1900 | RO | Anne/2
  """

pub const chapel_of_ease = """
  site | Dale | 1700-1900
  archive | RO | Record Office
  parish | Ash | Ash; Brook
  chapel | St Anne | Brook | baptisms 1720-1900; burials 1790-1900 | A chapel of ease
  merge | 1780 | Ash -> Oak
  register | Ash | baptisms, marriages, burials 1700-1780 | RO | Ash/1
  register | Oak | baptisms, marriages, burials 1780-1900 | RO | Oak/1
  duplicate | St Anne | baptisms 1720-1749, 1760-1812 | RO | BT/Anne
  register | St Anne | baptisms 1760-1900; burials 1790-1900 | RO | Anne/1
  """

pub const three_chapels = """
  site | Dale | 1700-1900
  archive | RO | Record Office
  chapel | St Anne | Brook; Elm | baptisms 1800-1900
  chapel | St Anne | Brook | baptisms 1720-1810
  chapel | Elm | Elm | baptisms, burials 1750-1900
  chapel | Moor Chapel | Moor | baptisms 1820-1900
  parish | Ash | Ash; Brook
  parish | Elm | Elm
  village | Moor
  merge | 1750-1755 | Elm -> Ash
  register | Ash | baptisms, marriages, burials 1700-1900 | RO | Ash/1
  register | Elm | baptisms, burials 1700-1900; marriages 1700-1753 | RO | Elm/1
  register | St Anne | baptisms 1720-1900 | RO | Anne/1
  register | Moor Chapel | baptisms 1820-1900 | RO | Moor/1
  """

pub fn files(known: History) -> List<File> {
  var made = List<File>()
  site.each_file(known, file => made.push(file))
  made
}

// The files that a build would write for this history.
pub fn site_of(history: [u8]) -> List<File> { files(reading.parse(history)) }
