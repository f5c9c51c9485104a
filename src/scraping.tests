// Finds a finished page, and reads its text, its links and its timeline, as a browser would.
import ./samples
import ./site { File }

// The page of this village, parish or chapel, if it has one. `folder` is villages or parishes.
pub fn find_page(files: [File], folder: Str, name: Str) -> Text? {
  path = "{folder}/{samples.name(name).key}.html"
  files.first_where(file => file.path == path)?.contents
}

pub fn village_page(files: [File], name: Str) -> Text {
  find_page(files, "villages", name) else panic("the village has a page")
}

pub fn parish_page(files: [File], name: Str) -> Text {
  find_page(files, "parishes", name) else panic("the parish or chapel has a page")
}

fn without_tags(line: Str) -> Text {
  line.split('<').map(piece => piece.cut('>').1 else piece).join("")
}

// What a reader sees below the heading with this id. Each row is a line, with | between its cells.
pub fn section(page: Str, id: Str) -> List<Text> {
  (_, some(rest)) = page.cut_text("<h2 id=\"{id}\">") else panic("the page has that heading")
  rest.cut_text("<h2").0
    .lines()[1..]
    .filter(line => not line.starts_with("<thead>"))
    .map(line => without_tags(line.replace("</td><td", " | <td").replace("</th><td", " | <td")))
    .filter(line => not line.is_empty())
}

// What a reader sees under a heading that only some pages have.
pub fn section_if_any(page: Str, id: Str) -> List<Text> {
  if page.contains("<h2 id=\"{id}\">") { section(page, id) } else { [] }
}

// Spreads a page's table out into what it says for each year.
pub fn by_year(page: Str, kind: Str) -> Map<Int, List<Text>> {
  var said = Map<Int, List<Text>>(), first = 0, last = 0
  for line in section(page, kind) {
    var rest = line[..]
    if line[0].is_digit() {
      ends = line.cut(' ').0.split_text("–").filter_map(digits => digits.to_int())
      (first, last) = (ends[0], ends[ends.size - 1])
      rest = line.cut_text(" | ").1 else panic("a row has more than its years")
    }

    for year in first..=last { said.get_or_insert(year, []).push(rest.trim()) }
  }

  said
}

// The names in a page's table of stays whose dates take in the year.
pub fn named_in(stay_lines: [Text], year: Int) -> Set<Text> {
  var named = Set<Text>()
  for line in stay_lines {
    cells = line.split_text(" | ").list()
    joined = cells[1].words().filter_map(word => word.to_int()).first() else 0
    left = cells[2].words().filter_map(word => word.to_int()).last() else 9999
    last = if cells[2].contains("start") { left - 1 } else { left }
    if joined <= year <= last { named.add(cells[0]) }
  }

  named
}

fn between(text: Str, start: Str, end: Str) -> Text {
  rest = text.cut_text(start).1 else panic("the text has that part")
  rest.cut_text(end).0
}

fn attribute(tag: Str, name: Str) -> Text { between(tag, " {name}=\"", `"`) }

// Checks that each link within the site leads to the place or the volume that it names.
pub fn check_links(files: [File]) {
  for file in files {
    for piece in file.contents.split_text(`href="`).list()[1..] {
      link = piece.cut('"').0
      if link.starts_with("https://") { continue }

      expect link.starts_with("../") == file.path.contains("/")
      (path, anchor) = link.trim_prefix("../").trim_prefix("./").cut('#')
      decoded = path.bytes.percent_decode() else panic("a link is well encoded")
      target =
        files.first_where(other => other.path.bytes == decoded) else panic("a link is broken")
      if path == "style.css" { continue }

      label = between(piece, ">", "</a>")
      if anchor is some(id) {
        citation = between(target.contents, "<tr id=\"{id}\">", "</td>")
        expect citation.cut_text(` <span class="note">`).0.ends_with(", {label}")
      } else {
        expect between(target.contents, "<h1>", " <small>") == label
      }
    }
  }
}

// A bar's years come from where it's drawn. Its top is in pixels below its lane's label.
pub data Bar { first: Int, last: Int, top: Int, height: Int, class: Text, tooltip: Text }
pub data Lane { label: Text, bars: List<Bar> = [] }

pub fn Lane.bars_in(self, year: Int) -> List<Bar> {
  @bars.filter(bar => bar.first <= year <= bar.last)
}

fn pixels(tag: Str, name: Str) -> Int { attribute(tag, name).to_int() else panic("it's a number") }

fn years(tag: Str, name: Str, period_size: Int) -> Int {
  percent = attribute(tag, name).trim_suffix("%").to_float() else panic("it's a percentage")
  (percent * F64(period_size) / 100.0).round().to_int() else panic("it's finite")
}

// Reads a page's timeline, and checks that its ticks and bars stand at the years that they name.
pub fn lanes(page: Str, first_year: Int, last_year: Int) -> List<Lane> {
  size = last_year - first_year + 1
  var found = List<Lane>(), baseline = 0, bottom = 0
  for line in between(page, "<svg", "</svg>").lines()[1..] {
    if line.starts_with(`<text class="year"`) {
      expect without_tags(line).to_int() == first_year + years(line, "x", size)
    } else if line.starts_with("<text") {
      baseline = pixels(line, "y")
      expect baseline > bottom
      found.push(Lane { label: without_tags(line) })
    } else {
      first = first_year + years(line, "x", size)
      last = first + years(line, "width", size) - 1
      expect first_year <= first <= last <= last_year
      expect between(line, "<title>", ": ")
        == if first == last { "{first}" } else { "{first}–{last}" }

      (top, height) = (pixels(line, "y") - baseline, pixels(line, "height"))
      bottom = max(bottom, baseline + top + height)
      (class, tooltip) = (attribute(line, "class"), between(line, ": ", "</title>"))
      found[found.size - 1].bars.push(Bar { first, last, top, height, class, tooltip })
    }
  }

  expect bottom <= pixels(between(page, "<svg", ">"), "height")
  found
}
