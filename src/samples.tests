// Short ways for tests to write the parts of a history.
import ./history { Archive, ArchiveId, History, Parish, ParishId }
import ./names { Name }
import ./reading
import ./site { File }
import ./villages { Move }
import ./volumes { Form, Kind, Section, Volume }
import ./years { Span }

pub fn name(text: Str) -> Name { names.parse(text) else panic("that's a name") }

pub fn span(text: Str) -> Span {
  (years.parse_span(text) catch _ { none }) else panic("that's a span")
}

pub fn parish(number: Size) -> ParishId {
  known = History { period: span("1600"), parishes: List.filled(3, Parish { name: name("P") }) }
  ParishId.at(known.parishes, number)
}

pub fn transfer(date: Str, to: Size) -> Move {
  Move {
    date: (years.parse_date(date) catch _ { none }) else panic("that's a date"),
    cause: :transfer,
    to: parish(to),
  }
}

pub fn volume(form: Form, kind: Kind, spans: Str) -> Volume {
  known = History { period: span("1600"), archives: [Archive { name: "Record Office" }] }
  sections = spans.words().map(text => Section { kind, years: span(text) })
  Volume { form, sections, archive: ArchiveId.at(known.archives, 0), reference: "P1" }
}

pub const wendale_file: [u8] = embed "../example/wendale.txt"

pub fn wendale() -> History { reading.parse(wendale_file) }

pub fn files(known: History) -> List<File> {
  var made = List<File>()
  site.each_file(known, file => made.push(file))
  made
}

// What a reader sees below the heading with this id. Each row is a line, with | between its cells.
pub fn section(page: Str, id: Str) -> List<Text> {
  (_, some(rest)) = page.cut_text("<h2 id=\"{id}\">") else panic("the page has that heading")
  rest.cut_text("<h2").0
    .lines()[1..]
    .filter(line => not line.starts_with("<thead>"))
    .map(line => without_tags(line.replace("</td><td", " | <td").replace("</th><td", " | <td")))
    .filter(line => not line.is_empty())
}

pub fn without_tags(line: Str) -> Text {
  line.split('<').map(piece => piece.cut('>').1 else piece).join("")
}
