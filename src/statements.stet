// Reads the lines of a history file, each by itself. Their names are looked up later.
import unicode
import ./names { Name }
import ./volumes { Form, Kind, Section }
import ./years { Date, Span }

// What's wrong with a line, in words for the editor.
pub data Mistake { message: Text }

pub data Change { date: Date, action: Action, note: Text }

pub type Action =
  | found(parish: Name, villages: List<Name>)
  | split(from: Name, to: Name, villages: List<Name>)
  | merge(from: List<Name>, to: Name)
  | transfer(from: Name?, to: Name, villages: List<Name>)

// The parish that the change's villages join.
pub fn Action.destination(self) -> Name {
  match self {
    :found(name, _) | :split(_, name, _) | :merge(_, name) | :transfer(_, name, _) => name
  }
}

pub data Listing {
  form: Form,
  parish: Name,
  sections: List<Section>,
  archive: Name,
  reference: Text,
  note: Text,
}

pub data ChapelLine { name: Name, villages: List<Name>, sections: List<Section>, note: Text }
  where not villages.is_empty()

pub type Statement =
  | site(title: Text, period: Span)
  | archive(code: Name, name: Text, website: Text?)
  | parish(name: Name, villages: List<Name>)
  | village(name: Name)
  | change(Change)
  | chapel(ChapelLine)
  | alias(village: Name, other_names: List<Name>)
  | volume(Listing)

// A line has from `least` to `most` fields after its keyword.
table Keyword | least: Size | most: Size | fields: Str {
  site        | 2           | 2          | "TITLE | YEARS"
  archive     | 2           | 3          | "CODE | NAME [| WEBSITE]"
  parish      | 1           | 2          | "PARISH [| VILLAGES]"
  village     | 1           | 1          | "VILLAGE"
  found       | 2           | 4          | "DATE | PARISH [| VILLAGES [| NOTE]]"
  split       | 3           | 4          | "DATE | PARISH -> NEW PARISH | VILLAGES [| NOTE]"
  merge       | 2           | 3          | "DATE | PARISHES -> PARISH [| NOTE]"
  transfer    | 3           | 4          | "DATE | PARISH -> PARISH | VILLAGES [| NOTE]"
  chapel      | 3           | 4          | "CHAPEL | VILLAGES | CONTENTS [| NOTE]"
  alias       | 2           | 2          | "VILLAGE | OTHER NAMES"
  register    | 4           | 5          | "PARISH | CONTENTS | ARCHIVE | REFERENCE [| NOTE]"
  duplicate   | 4           | 5          | "PARISH | CONTENTS | ARCHIVE | REFERENCE [| NOTE]"
}

fn expected(what: Str, found: Str) -> Mistake {
  Mistake { message: "expected {what}, but found \"{found}\"" }
}

fn parse_name(text: Str) -> Name {
  if text.contains(";") or text.contains("->") { fail expected("one name", text) }
  name = names.parse(text) else fail expected("a name", text)
  if name.key.size > names.max_key_bytes { fail expected("a shorter name", text) }
  name
}

// Semicolons separate names, since a name may have a comma.
fn parse_names(text: Str) -> List<Name> {
  if text.is_empty() { return [] }

  var listed = List<Name>(), keys = Set<Text>()
  for part in text.split(';') {
    name = parse_name(unicode.trim(part))
    if not keys.add(name.key) { fail Mistake { message: "{name.text} is listed twice" } }
    listed.push(name)
  }

  listed
}

fn parse_arrow(text: Str) -> (Str, Str) {
  (from, some(to)) = text.cut_text("->") else fail expected("PARISH -> PARISH", text)
  (unicode.trim(from), unicode.trim(to))
}

// Reads contents such as "baptisms 1558-1642, 1660-1700; marriages, burials 1558-1690".
fn parse_sections(text: Str) -> List<Section> {
  var sections = List<Section>()
  for part in text.split(';') {
    var kinds = List<Kind>(), spans = List<Span>()
    spaced = part.replace(",", " ")
    for word in unicode.words(spaced) {
      if Kind.from_name(word.lower_ascii()) is some(kind) {
        if not spans.is_empty() {
          fail Mistake { message: "expected a semicolon before \"{word}\"" }
        }

        kinds.push(kind)
      } else {
        span = years.parse_span(word)
          else fail expected("baptisms, marriages, burials or years such as 1558-1642", word)
        spans.push(span)
      }
    }

    if kinds.is_empty() or spans.is_empty() {
      fail expected("a kind of record and its years", unicode.trim(part))
    }

    for kind in kinds { sections += spans.map(span => Section { kind, years: span }) }
  }

  sections
}

fn parse_website(text: Str) -> Text? {
  if text.is_empty() { return none }
  is_absolute = text.starts_with("https://") or text.starts_with("http://")
  if not is_absolute or safe_href(text) is none { fail expected("an http or https address", text) }
  text
}

fn parse_change(date_text: Str, take action: Action, note: Str) -> Statement {
  date = years.parse_date(date_text)
    else fail expected("a date such as 1740, 1740-1745 or start of 1740", date_text)
  :change(Change { date, action, note })
}

fn parse_listing(form: Form, fields: [Str]) -> Statement {
  :volume(Listing {
    form,
    parish: parse_name(fields[0]),
    sections: parse_sections(fields[1]),
    archive: parse_name(fields[2]),
    reference: fields[3],
    note: fields[4],
  })
}

// An optional field that was left out is empty here.
fn parse_fields(keyword: Keyword, fields: [Str]) -> Statement {
  require fields.size == keyword.most

  match keyword {
    :site => {
      period = years.parse_span(fields[1]) else fail expected("years such as 1538-1900", fields[1])
      :site(fields[0], period)
    }
    :archive => :archive(parse_name(fields[0]), fields[1], parse_website(fields[2]))
    :parish => :parish(parse_name(fields[0]), parse_names(fields[1]))
    :village => :village(parse_name(fields[0]))
    :found =>
      parse_change(fields[0], :found(parse_name(fields[1]), parse_names(fields[2])), fields[3])
    :split => {
      (from, to) = parse_arrow(fields[1])
      action = Action.split(parse_name(from), parse_name(to), parse_names(fields[2]))
      parse_change(fields[0], action, fields[3])
    }
    :merge => {
      (from, to) = parse_arrow(fields[1])
      if from.is_empty() { fail expected("PARISHES -> PARISH", fields[1]) }
      parse_change(fields[0], :merge(parse_names(from), parse_name(to)), fields[2])
    }
    :transfer => {
      (from, to) = parse_arrow(fields[1])
      old_parish: Name? = if from.is_empty() { none } else { parse_name(from) }
      action = Action.transfer(old_parish, parse_name(to), parse_names(fields[2]))
      parse_change(fields[0], action, fields[3])
    }
    :chapel => :chapel(ChapelLine {
      name: parse_name(fields[0]),
      villages: parse_names(fields[1]),
      sections: parse_sections(fields[2]),
      note: fields[3],
    })
    // Unlike other lists, this one may repeat a name.
    :alias => :alias(
      parse_name(fields[0]),
      fields[1].split(';').map(part => parse_name(unicode.trim(part))),
    )
    :register => parse_listing(:original, fields)
    :duplicate => parse_listing(:duplicate, fields)
  }
}

// A text editor may show what follows such a character as a line of its own. Here it would be lost
// in a comment or a note.
fn check_is_one_line(text: Str) {
  for char in text.chars {
    if char != '\t' and unicode.category(char).label is "Cc" | "Zl" | "Zp" {
      code = Int(char).hex(4).upper_ascii()
      fail Mistake {
        message: "this line has a stray line break or control character (U+{code}) inside it",
      }
    }
  }
}

// Returns none for a blank line or a comment.
pub fn parse(line: Str) -> Statement? {
  text = unicode.trim(line)
  check_is_one_line(text)
  if text.is_empty() or text.starts_with("#") { return none }

  var fields = text.split('|').map(field => unicode.trim(field))
  word = fields.remove(0)
  keyword = Keyword.from_name(word.lower_ascii())
    else fail expected("one of {Keyword.all.map(known => known.name).join(", ")}", word)

  if not keyword.least <= fields.size <= keyword.most or fields[..keyword.least].has("") {
    fail Mistake { message: "expected {keyword.name} | {keyword.fields}" }
  }

  fields.grow_to(keyword.most, "")
  parse_fields(keyword, fields) catch years.ShortYear(year) {
    fail Mistake {
      message: "years are written in full, from {years.earliest} on, but found \"{year.digits}\"",
    }
  }
}
