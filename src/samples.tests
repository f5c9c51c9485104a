// Short ways for tests to write the parts of a history.
import ./history { Archive, ArchiveId, History, Parish, ParishId }
import ./names { Name }
import ./villages { Move }
import ./volumes { Form, Kind, Section, Volume }
import ./years { Span }

pub fn name(text: Str) -> Name { names.parse(text) else panic("that's a name") }

pub fn span(text: Str) -> Span { years.parse_span(text) else panic("that's a span") }

pub fn parish(number: Size) -> ParishId {
  known = History { period: span("1600"), parishes: List.filled(3, Parish { name: name("P") }) }
  ParishId.at(known.parishes, number)
}

pub fn transfer(date: Str, to: Size) -> Move {
  Move {
    date: years.parse_date(date) else panic("that's a date"),
    cause: :transfer,
    to: parish(to),
  }
}

pub fn volume(form: Form, kind: Kind, spans: Str) -> Volume {
  known = History { period: span("1600"), archives: [Archive { name: "Record Office" }] }
  sections = spans.words().map(text => Section { kind, years: span(text) })
  Volume { form, sections, archive: ArchiveId.at(known.archives, 0), reference: "P1" }
}
