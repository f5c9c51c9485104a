// Compares the finished pages with a plain model that keeps every year separately. The model uses
// none of the program's code, and the test sees only the history's text and the pages' text.
import ./reading
import ./samples { section }
import ./site { File }

const first_year = 1602
const last_year = 1620
const parish_names: List<Text> = ["A", "B", "C", "D"]
const village_names: List<Text> = ["U", "V", "W", "X"]
const kinds: List<Text> = ["baptisms", "marriages", "burials"]
const doubtful_years = [0, 1, 4, 9]
const nowhere = "No known parish"

type Pick = Int where 0 <= it < 4
type Offset = Int where 0 <= it <= 22
type KindPick = Int where 0 <= it < 3
type Verb = found | split | merge | transfer

// A step with no wait has the same date as the one before it.
data Step { verb: Verb, village: Pick, parish: Pick, wait: Pick, doubt: Pick }
data Run { kind: KindPick, start: Offset, length: Offset }
data Book { parish: Pick, is_copy: Bool, runs: [Run; 2] }

type Model {
  text: Text = """
    site | Dale | 1602-1620
    archive | RO | Office
    parish | A | U; V
    parish | B | W
    village | X

    """,
  homes: List<Text> = ["A", "A", "B", nowhere],
  open: Set<Text> = Set.of(["A", "B"]),
  // For each village, its moves: the first and last doubtful years, and the new parish.
  moves: List<List<(Int, Int, Text)>> = [[], [], [], []],
  // The years from which a parish did or didn't exist.
  turns: List<(Text, Int, Bool)> = [("A", 0, true), ("B", 0, true)],
  // The last doubtful year of a parish's foundation, and of any change that named it.
  founded_by: Map<Text, Int> = Map(),
  settled_by: Map<Text, Int> = Map(),
}

fn Model.line(self, step: Step, first: Int, last: Int) -> Text {
  (village, from, to) =
    (village_names[step.village], @homes[step.village], parish_names[step.parish])
  date = if last < first { "start of {first}" } else { "{first}-{last}" }
  arrow = if from == nowhere { "-> {to}" } else { "{from} -> {to}" }
  match step.verb {
    :found => "found | {date} | {to} | {village}\n"
    :merge => "merge | {date} | {arrow}\n"
    :split | :transfer => "{step.verb.name} | {date} | {arrow} | {village}\n"
  }
}

fn Model.knows(self, parish: Str) -> Bool { @turns.any(turn => turn.0 == parish) }

fn Model.allows(self, step: Step, last: Int) -> Bool {
  if @moves[step.village].any(move => move.1 > last) { return false }

  (from, to) = (@homes[step.village], parish_names[step.parish])
  can_leave = (@founded_by.get(from) else 0) <= last
  can_close = from != nowhere and (@settled_by.get(from) else 0) <= last
  can_join = @open.has(to) and from != to and (@founded_by.get(to) else 0) <= last
  can_open = not @open.has(to) and (@settled_by.get(to) else 0) <= last
  match step.verb {
    :found => from == nowhere and can_open
    :split => from != nowhere and can_leave and can_open
    :merge => can_close and (can_join or not @knows(to))
    :transfer => can_leave and can_join
  }
}

fn Model.apply(edit self, step: Step, first: Int, last: Int) {
  @text += @line(step, first, last)
  (from, to) = (copy @homes[step.village], parish_names[step.parish])
  for village in 0..4 {
    if village == step.village or (step.verb is :merge and @homes[village] == from) {
      @homes[village] = to
      @moves[village].push((first, last, to))
    }
  }

  if @open.add(to) {
    @turns.push((to, first, true))
    @founded_by[to] = last
  }

  if step.verb is :merge {
    _ = @open.swap_remove(from)
    @turns.push((from, last + 1, false))
  }

  for parish in [from, to] {
    @settled_by[parish] = max(@settled_by.get(parish) else 0, last)
  }
}

fn Model.parishes_of(self, village: Int, year: Int) -> List<Text> {
  var possible: List<Text> = [Model {}.homes[village]]
  for (first, last, to) in @moves[village] {
    if year > last { possible.clear() }
    if year >= first { _ = possible.push_unique(to) }
  }

  possible.sorted()
}

fn Model.exists(self, parish: Str, year: Int) -> Bool {
  @turns.last_where(turn => turn.0 == parish and turn.1 <= year) is some(turn) and turn.2
}

fn advice(books: [Book], parish: Str, kind: Int, year: Int) -> Text {
  if parish == nowhere { return "Gap Try the neighbouring parishes" }

  var originals = "", copies = ""
  for at, book in books {
    has_year = book.runs.any(run => run.kind == kind and 0 <= year - 1600 - run.start <= run.length)
    if parish_names[book.parish] != parish or not has_year { continue }
    if book.is_copy {
      copies += "Copy Office, R{at}"
    } else {
      originals += "Original Office, R{at}"
    }
  }

  if originals != "" {
    originals
  } else if copies != "" {
    copies
  } else {
    "Gap No register or copy is known"
  }
}

fn book_lines(books: [Book]) -> Text {
  var text = ""
  for at, book in books {
    keyword = if book.is_copy { "duplicate" } else { "register" }
    runs =
      book.runs.map(run => "{kinds[run.kind]} {1600 + run.start}-{1600 + run.start + run.length}")
    text += "{keyword} | {parish_names[book.parish]} | {runs.join("; ")} | RO | R{at}\n"
  }

  text
}

fn page(files: [File], folder: Str, name: Str) -> Str? {
  files.first_where(file => file.path == "{folder}/{name.lower_ascii()}.html")?.contents
}

// Spreads a page's table out into what it says for each year.
fn by_year(page: Str, kind: Str) -> Map<Int, List<Text>> {
  var said = Map<Int, List<Text>>(), first = 0, last = 0
  for line in section(page, kind) {
    var rest = line[..]
    if line[0].is_digit() {
      ends = line.cut(' ').0.split_text("–").filter_map(digits => digits.to_int())
      (first, last) = (ends[0], ends[ends.size - 1])
      rest = line.cut_text(" | ").1 else panic("a row has more than its years")
    }

    for year in first..=last { said.get_or_insert(year, []).push(rest.trim()) }
  }

  said
}

// The names in a page's table of stays whose dates take in the year.
fn named_in(stay_lines: [Text], year: Int) -> Set<Text> {
  var named = Set<Text>()
  for line in stay_lines {
    cells = line.split_text(" | ").list()
    joined = cells[1].words().filter_map(word => word.to_int()).first() else 0
    left = cells[2].words().filter_map(word => word.to_int()).last() else 9999
    last = if cells[2].contains("start") { left - 1 } else { left }
    if joined <= year <= last { named.add(cells[0]) }
  }

  named
}

fn Model.check_village(self, books: [Book], village: Int, text: Str) {
  stay_lines = section(text, "parishes")
  for year in first_year..=last_year {
    expect named_in(stay_lines, year) == Set.of(@parishes_of(village, year))
  }

  for kind, kind_name in kinds {
    said = by_year(text, kind_name)
    expect said.size == last_year - first_year + 1
    for year in first_year..=last_year {
      expect said[year].sorted() == @parishes_of(village, year)
        .map(parish => "{parish} | {advice(books, parish, kind, year)}")
    }
  }
}

fn Model.check_parish(self, books: [Book], parish: Text, text: Str) {
  stay_lines = section(text, "villages").filter(line => line != "No village is listed.")
  for year in first_year..=last_year {
    named = named_in(stay_lines, year)
    for village, name in village_names {
      expect named.has(name) == @parishes_of(village, year).has(parish)
    }

    expect named.is_empty() or @exists(parish, year)
  }

  for kind, kind_name in kinds {
    said = by_year(text, kind_name)
    expect said.size == last_year - first_year + 1
    for year in first_year..=last_year {
      expected = if @exists(parish, year) {
        advice(books, parish, kind, year)
      } else {
        "Not a parish in these years"
      }

      expect said[year] == [expected]
    }
  }
}

test "the pages match the model, and just the impossible changes are refused" (
  steps: List<Step>,
  listed: List<Book>,
) {
  var model = Model {}, first = 1600, last = 1600
  for step in steps {
    if step.wait > 0 {
      first += step.wait
      last = first + doubtful_years[step.doubt] - 1
    }

    if model.allows(step, last) {
      model.apply(step, first, last)
    } else {
      expect reading.parse(model.text + model.line(step, first, last)) fails reading.Refusal { .. }
    }
  }

  books = listed.filter(book => model.knows(parish_names[book.parish]))
  if books != listed {
    expect reading.parse(model.text + book_lines(listed)) fails reading.Refusal { .. }
  }

  files = samples.files(reading.parse(model.text + book_lines(books)))
  for village, name in village_names {
    model.check_village(books, village, page(files, "villages", name) else panic("it has a page"))
  }

  for parish in parish_names {
    found = page(files, "parishes", parish)
    expect (found is not none) == model.knows(parish)
    if found is some(text) { model.check_parish(books, parish, text) }
  }
}
