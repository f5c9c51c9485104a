// The front page, which lists every village, parish and chapel.
import markup
import /src/history { History }
import /src/names { Name }
import ./parts

fn links(folder: Str, places: [Name]) -> Html {
  var items = List<Html>()
  for name in places.sorted_by(name => name.sort_key()) {
    items.push("<li><a href=\"./{folder}/{name.key}.html\">{name.text}</a></li>\n")
  }

  "<ul class=\"places\">\n{items}</ul>"
}

pub fn render(history: History) -> Html {
  parishes =
    history.parishes.filter_map(place => if place.is_only_a_chapel() { none } else { place.name })
  chapels =
    history.parishes.filter_map(place => if place.is_only_a_chapel() { place.name } else { none })
  chapel_list: Html = if chapels.is_empty() {
    ""
  } else {
    "\n<h2 id=\"chapels\">Chapels</h2>\n{links("parishes", chapels)}"
  }

  body: Html = """
    <main>
    <h1>{history.title} <small>{history.period.label()}</small></h1>
    <p>Villages changed parishes, so a family that never moved may be in the books of several.
    Choose a village to see which books to search for each year.</p>
    <h2 id="villages">Villages</h2>
    {links("villages", history.villages.map(village => village.name))}
    <h2 id="parishes">Parishes</h2>
    {links("parishes", parishes)}{chapel_list}
    </main>
    """
  parts.document(history.title, `<link rel="stylesheet" href="style.css">`, body)
}
