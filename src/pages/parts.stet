// The pieces that village pages and parish pages share, so that both word a fact in the same way.
import markup
import /src/coverage { Source }
import /src/history { Archive, History, ParishId }
import /src/villages { Stay, Village }
import /src/volumes { Form }

// This follows a chapel's name where it stands among parishes.
pub const chapel_mark: Str = " (chapel)"

pub fn document(title: Str, stylesheet: Html, body: Html) -> Html {
  """
    <!doctype html>
    <html lang="en">
    <head>
    <meta charset="utf-8">
    <meta name="viewport" content="width=device-width, initial-scale=1">
    <title>{title}</title>
    {stylesheet}
    </head>
    <body>
    {body}
    </body>
    </html>

    """
}

// The page of a village or a parish, which is one folder below the index.
pub fn place_page(history: History, sort: Str, name: Str, content: Html) -> Html {
  body: Html = """
    <nav><a href="../index.html">{history.title}</a></nav>
    <main>
    <h1>{name} <small>{sort}</small></h1>
    {content}
    </main>
    """
  document("{name} ({sort}) – {history.title}", `<link rel="stylesheet" href="../style.css">`, body)
}

pub fn grid(headings: [Str], rows: List<Html>) -> Html {
  cells: List<Html> = headings.map(heading => "<th scope=\"col\">{heading}</th>")
  "<table>\n<thead><tr>{cells}</tr></thead>\n<tbody>\n{rows}</tbody>\n</table>\n"
}

pub fn village_link(village: Village) -> Html {
  "<a href=\"../villages/{village.name.key}.html\">{village.name.text}</a>"
}

pub fn parish_link(history: History, parish: ParishId?) -> Html {
  id = parish else return "No known parish"
  name = history.parishes[id].name
  "<a href=\"../parishes/{name.key}.html\">{name.text}</a>"
}

pub fn archive_link(archive: Archive) -> Html {
  if archive.website is some(address) {
    "<a href=\"{address}\">{archive.name}</a>"
  } else {
    "{archive.name}"
  }
}

pub fn note(text: Str) -> Html {
  if text.is_empty() { "" } else { " <span class=\"note\">{text}</span>" }
}

pub fn form_tag(form: Form) -> Html { "<span class=\"tag {form.name}\">{form.title}</span>" }

// The cells that say when a village joined a parish and when it left.
pub fn stay_cells(stay: Stay) -> Html {
  joined = stay.began?.phrase() else "—"
  left = stay.ended?.phrase() else "—"
  "<td>{joined}</td><td>{left}</td>"
}

// The cell that cites a source's volumes, or shows its gap.
pub fn source_cell(history: History, source: Source) -> Html {
  gap: Html = `<span class="tag gap">Gap</span>`
  id = source.place else return "<td>{gap} Try the neighbouring parishes</td>"
  if source.volumes.is_empty() { return "<td>{gap} No register or copy is known</td>" }

  parish = history.parishes[id]
  var citations = List<Html>()
  for at in source.volumes {
    volume = parish.volumes[at]
    reference: Html =
      "<a href=\"../parishes/{parish.name.key}.html#volume-{at + 1}\">{volume.reference}</a>"
    archive = history.archives[volume.archive].name
    citations.push("<p>{form_tag(volume.form)} {archive}, {reference}{note(volume.note)}</p>")
  }

  "<td>{citations}</td>"
}
