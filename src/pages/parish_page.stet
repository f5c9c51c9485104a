// The page of a parish or a chapel: its history, its villages, where to look for each year, and all
// of its volumes.
import markup
import /src/chapels { Standing }
import /src/coverage { Row }
import /src/history { Chapel, Event, History, ParishId }
import /src/parishes { Member }
import /src/volumes { Kind, Section, Volume }
import ./parts
import ./timeline { Lane }

// Joins items as in "A, B and C".
fn in_words(items: [Html]) -> Html {
  var joined: Html = ""
  for at, item in items {
    separator = if at == 0 { "" } else if at == items.size - 1 { " and " } else { ", " }
    joined.add("{separator}{item}")
  }

  joined
}

fn event_item(history: History, event: Event) -> Html {
  from = in_words(event.from.map(id => parts.parish_link(history, id)))
  to = parts.parish_link(history, event.to)
  moved = in_words(event.villages.map(id => parts.village_link(history.villages[id])))
  when = event.date.phrase()
  sentence: Html = match event.cause {
    :foundation if event.villages.is_empty() => "{to} was founded {when}"
    :foundation => "{to} was founded {when}, for {moved}"
    :split => "{to} was split from {from} {when}, taking {moved}"
    :merger => "{from} merged into {to} {when}"
    :transfer if event.from.is_empty() => "{moved} joined {to} {when}"
    :transfer => "{moved} moved from {from} to {to} {when}"
  }

  "<li>{sentence}.{parts.note(event.note)}</li>\n"
}

fn events_list(history: History, id: ParishId) -> Html {
  items = history.parishes[id].events.map(event => event_item(history, history.events[event]))
  if items.is_empty() { "<p>No change is known.</p>" } else { "<ol>\n{items}</ol>" }
}

fn members_table(history: History, members: [Member]) -> Html {
  if members.is_empty() { return "<p>No village is listed.</p>" }

  var lines = List<Html>()
  for member in members {
    link = parts.village_link(history.villages[member.village])
    lines.push("<tr><td>{link}</td>{parts.stay_cells(member.spell.stay)}</tr>\n")
  }

  parts.grid(["Village", "Joined", "Left"], lines)
}

fn not_kept(history: History, id: ParishId) -> Html {
  chapel = history.parishes[id].chapel else return parts.note("Not a parish in these years")
  home = parts.village_link(history.villages[chapel.home])
  "<span class=\"note\">Not kept here. See {home}</span>"
}

fn records_table(history: History, id: ParishId, rows: [Row]) -> Html {
  var lines = List<Html>()
  for row in rows {
    cell: Html = match row.sources {
      [] => "<td>{not_kept(history, id)}</td>"
      [source] => parts.source_cell(history, source)
      else => panic("a parish's own table names no other parish")
    }

    lines.push("<tr><th scope=\"row\">{row.years.label()}</th>{cell}</tr>\n")
  }

  parts.grid(["Years", "Where to look"], lines)
}

fn contents(sections: [Section]) -> Text {
  var kinds = List<Text>()
  for kind in Kind.all {
    spans = sections.filter(section => section.kind == kind).map(section => section.years.label())
    if not spans.is_empty() { kinds.push("{kind.title} {spans.join(", ")}") }
  }

  kinds.join("; ")
}

fn volumes_table(history: History, shelf: [Volume]) -> Html {
  if shelf.is_empty() { return "<p>No register or copy is known.</p>" }

  var lines = List<Html>()
  for at, volume in shelf {
    archive = parts.archive_link(history.archives[volume.archive])
    citation: Html =
      "{parts.form_tag(volume.form)} {archive}, {volume.reference}{parts.note(volume.note)}"
    lines.push(
      "<tr id=\"volume-{at + 1}\"><td>{citation}</td><td>{contents(volume.sections)}</td></tr>\n"
    )
  }

  parts.grid(["Volume", "Contents"], lines)
}

fn chapels_table(history: History, standing: [Standing]) -> Html {
  var lines = List<Html>()
  for entry in standing.sorted_by(entry => history.parishes[entry.chapel].name.sort_key()) {
    years = entry.years.map(span => span.label()).join(", ")
    lines.push("<tr><td>{parts.parish_link(history, entry.chapel)}</td><td>{years}</td></tr>\n")
  }

  parts.grid(["Chapel", "Years"], lines)
}

fn served_table(history: History, id: ParishId) -> Html {
  var lines = List<Html>()
  for entry in chapels.served(history, id)
      .sorted_by(entry => history.villages[entry.village].name.sort_key()) {
    link = parts.village_link(history.villages[entry.village])
    lines.push("<tr><td>{link}</td><td>{contents(entry.sections)}</td></tr>\n")
  }

  parts.grid(["Village", "Records"], lines)
}

fn chapel_sections(history: History, id: ParishId, chapel: Chapel) -> Html {
  home = parts.village_link(history.villages[chapel.home])
  notes = Set.of(chapel.duties.map(duty => duty.note)).keys().map(note => parts.note(note))
  """
    <h2 id="chapel">The chapel</h2>
    <p>It stood in {home}.{notes}</p>
    <h2 id="served">Villages that the chapel served</h2>
    {served_table(history, id)}
    """
}

pub fn render(history: History, id: ParishId, members: [Member], standing: [Standing]) -> Html {
  sorted = members.sorted_by(member => history.villages[member.village].name.sort_key())
  var lanes =
    sorted.map(member => Lane.stay(history.villages[member.village].name.text, member.spell))
  var records = List<Html>()
  for kind in Kind.all {
    rows = parishes.parish_rows(history, id, kind)
    records.push("<h2 id=\"{kind.name}\">{kind.title}</h2>\n{records_table(history, id, rows)}")
    lanes.push(:records(kind, rows))
  }

  place = history.parishes[id]
  var about: Html = ""
  if not place.is_only_a_chapel() {
    about.add("<h2 id=\"history\">History</h2>\n{events_list(history, id)}\n")
    about.add("<h2 id=\"villages\">Villages</h2>\n{members_table(history, sorted)}\n")
  }

  if not standing.is_empty() {
    about.add("<h2 id=\"chapels\">Chapels</h2>\n{chapels_table(history, standing)}")
  }

  if place.chapel is some(chapel) { about.add(chapel_sections(history, id, chapel)) }

  content: Html = """
    {timeline.render(history, lanes)}
    {about}{records}
    <h2 id="volumes">Surviving volumes</h2>
    {volumes_table(history, history.shelf(id))}
    """
  sort = if place.is_only_a_chapel() { "chapel" } else { "parish" }
  parts.place_page(history, sort, history.parish_name(id), content)
}
