// A village's page: the parishes that it was in, and where to look for each year.
import markup
import /src/chapels
import /src/coverage { Row }
import /src/history { History, ParishId, VillageId }
import /src/spells { Spell }
import /src/villages { Cause, Village }
import /src/volumes { Kind }
import ./parts
import ./timeline { Lane }

table reason(cause: Cause) -> Str {
  :foundation => "Parish founded"
  :split      => "Parish split"
  :merger     => "Parishes merged"
  :transfer   => "Village transferred"
}

fn also_written(village: Village) -> Html {
  if village.other_names.is_empty() { return "" }
  sorted = village.other_names.sorted_by(name => name.sort_key())
  "<p>Also written {sorted.map(name => name.text).join("; ")}</p>\n"
}

fn stays_table(history: History, village: Village, shown: [Spell]) -> Html {
  var lines = List<Html>()
  for spell in shown {
    stay = spell.stay
    why: Html = if village.moves.get(spell.moves_made - 1) is some(move) {
      "{reason(move.cause)}{parts.note(move.note)}"
    } else {
      "Earliest known"
    }

    lines.push(
      "<tr><td>{parts.parish_link(history, stay.parish)}</td>{parts.stay_cells(stay)}<td>{why}</td></tr>\n"
    )
  }

  parts.grid(["Parish", "Joined", "Left", "How it joined"], lines)
}

// Only a second parish puts a row in doubt, and a chapel doesn't.
fn years_cell(row: Row) -> Html {
  (count, height) = (row.sources.size, row.chapels.size + row.sources.size)
  if height == 1 { return "<th scope=\"row\">{row.years.label()}</th>" }
  if count == 1 {
    return "<th scope=\"row\" rowspan=\"{height}\">{row.years.label()}</th>"
  }

  doubt = parts.note(if count == 2 { "Could be in either" } else { "Could be in any" })
  "<th scope=\"row\" class=\"doubtful\" rowspan=\"{height}\">{row.years.label()}{doubt}</th>"
}

fn records_table(history: History, rows: [Row]) -> Html {
  var lines = List<Html>()
  for row in rows {
    for at, source in row.chapels + row.sources {
      years: Html = if at == 0 { years_cell(row) } else { "" }
      place = parts.parish_link(history, source.place)
      mark = if at < row.chapels.size { parts.chapel_mark } else { "" }
      lines.push("<tr>{years}<td>{place}{mark}</td>{parts.source_cell(history, source)}</tr>\n")
    }
  }

  parts.grid(["Years", "Parish", "Where to look"], lines)
}

// `named` has the chapels whose lines name the village.
pub fn render(history: History, id: VillageId, named: [ParishId]) -> Html {
  proved require chapels.has_all_that_name(history, id, named)

  village = history.villages[id]
  shown = spells.of(village)
  var lanes = shown.map(spell => Lane.stay(history.parish_name(spell.stay.parish), spell))
  var records = List<Html>()
  for kind in Kind.all {
    rows = chapels.village_table(history, id, named, kind)
    records.push("<h2 id=\"{kind.name}\">{kind.title}</h2>\n{records_table(history, rows)}")
    lanes.push(:records(kind, rows))
  }

  content: Html = """
    {also_written(village)}{timeline.render(history, lanes)}
    <h2 id="parishes">Parishes</h2>
    {stays_table(history, village, shown)}
    {records}
    """
  parts.place_page(history, "village", village.name.text, content)
}
