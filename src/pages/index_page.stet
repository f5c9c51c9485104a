// The front page, which lists every village, parish and chapel.
import markup
import /src/history { History }
import /src/names { Name }
import ./parts

// A name in one of the lists, with the own name of the place that it leads to.
data Entry { name: Name, place: Name }

fn own_entry(name: Name) -> Entry { Entry { name, place: name } }

fn village_entries(history: History) -> List<Entry> {
  // Each name of each village is listed, and leads to that village. Nothing else is.
  claim every entry: Entry {
    result.has(entry) == any village in history.villages {
      entry.place == village.name
        and (entry.name == village.name or village.other_names.has(entry.name))
    }
  }

  history.villages.flat_map(
    village => [own_entry(village.name)]
      + village.other_names.map(name => Entry { name, place: village.name })
  )
}

fn links(folder: Str, entries: [Entry]) -> Html {
  var items = List<Html>()
  for entry in entries.sorted_by(entry => entry.name.sort_key()) {
    Entry { name, place } = entry
    lead: Html = if name.key == place.key { "" } else { "{name.text}, see " }
    items.push("<li>{lead}<a href=\"./{folder}/{place.key}.html\">{place.text}</a></li>\n")
  }

  "<ul class=\"places\">\n{items}</ul>"
}

pub fn render(history: History) -> Html {
  parishes =
    history.parishes.filter_map(place => if place.is_only_a_chapel() { none } else { place.name })
  chapels =
    history.parishes.filter_map(place => if place.is_only_a_chapel() { place.name } else { none })
  chapel_list: Html = if chapels.is_empty() {
    ""
  } else {
    "\n<h2 id=\"chapels\">Chapels</h2>\n{links("parishes", chapels.map(own_entry))}"
  }

  body: Html = """
    <main>
    <h1>{history.title} <small>{history.period.label()}</small></h1>
    <p>Villages changed parishes, so a family that never moved may be in the books of several.
    Choose a village to see which books to search for each year.</p>
    <h2 id="villages">Villages</h2>
    {links("villages", village_entries(history))}
    <h2 id="parishes">Parishes</h2>
    {links("parishes", parishes.map(own_entry))}{chapel_list}
    </main>
    """
  parts.document(history.title, `<link rel="stylesheet" href="style.css">`, body)
}
