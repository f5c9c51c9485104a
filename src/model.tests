// Compares the finished pages with a plain model that keeps every year separately. The model uses
// none of the program's code, and the test sees only the history's text, the pages' text, and the
// order in which the changes were played.
import random
import ./reading
import ./samples
import ./scraping { Lane, by_year, named_in, section, section_if_any }
import ./warnings

const first_year = 1602
const last_year = 1620
const parish_names: List<Text> = ["A", "B", "C", "D", "E"]
const village_names: List<Text> = ["U", "V", "W", "X", "Y", "Z"]

// What an alias line may have: the villages' own names, two of the parishes', and new ones.
const spellings: List<Text> = village_names + ["A", "C", "Ut", "Vy", "Wa", "Xe", "Yo", "Zu"]
const kinds: List<Text> = ["baptisms", "marriages", "burials"]
const titles: List<Text> = ["Baptisms", "Marriages", "Burials"]
const doubtful_years = [0, 1, 4, 9]
const nowhere = "No known parish"
const first_homes: List<Text> = ["A", "A", "B", nowhere, "A", nowhere]

const opening: List<Text> = [
  "site | Dale | 1602-1620",
  "archive | RO | Office",
  "parish | A | U; V; Y",
  "parish | B | W",
  "village | X",
  "village | Z",
]

type ParishPick = Int where 0 <= it < 5
type VillagePick = Int where 0 <= it < 6
type SpellingPick = Int where 0 <= it < 14
type KindPick = Int where 0 <= it < 3
type DoubtPick = Int where 0 <= it < 4
type Offset = Int where 0 <= it <= 22
type Wait = Int where 1 <= it <= 3

table Verb | reason: Str {
  found    | "Parish founded"
  split    | "Parish split"
  merge    | "Parishes merged"
  transfer | "Village transferred"
}

// A step's date, as it compares with the one before. A wider one begins in the same year.
type Timing = same | wider | later(Wait, DoubtPick)

// A step changes one village or its parish, along with some others. A careful step leaves out those
// others that can't take part, or few steps would be possible.
data Step {
  verb: Verb,
  timing: Timing,
  village: VillagePick,
  parish: ParishPick,
  others: [Bool; 6],
  is_careful: Bool,
}

data Run { kind: KindPick, start: Offset, length: Offset }
data Book { parish: ParishPick, is_copy: Bool, runs: [Run; 2] }

// A chapel's line. A careful one begins with the same village as that chapel's first line.
data Duty {
  chapel: ParishPick,
  first: VillagePick,
  others: [Bool; 6],
  runs: [Run; 2],
  is_careful: Bool,
}

// An alias line. A careful one begins with a village's own name.
data Alias { first: SpellingPick, others: [SpellingPick; 2], is_lower: Bool, is_careful: Bool }

// A line of the history. Its doubtful years run from `first` to `last`.
data Change {
  verb: Verb,
  first: Int,
  last: Int,
  from: List<Text>,
  to: Text,
  villages: List<Int>,
  note: Text,
}

fn Change.line(self) -> Text {
  date = if @last < @first { "start of {@first}" } else { "{@first}-{@last}" }
  arrow = "{@from.filter(parish => parish != nowhere).join("; ")} -> {@to}"
  listed = @villages.map(village => village_names[village]).join("; ")
  match @verb {
    :found => "found | {date} | {@to} | {listed} | {@note}"
    :merge => "merge | {date} | {arrow} | {@note}"
    :split | :transfer => "{@verb.name} | {date} | {arrow} | {listed} | {@note}"
  }
}

fn Change.when(self) -> Text {
  if @last < @first { return "at the start of {@first}" }
  if @last == @first { "in {@first}" } else { "between {@first} and {@last}" }
}

fn in_words(items: [Text]) -> Text {
  if items.size < 2 { return items.join("") }
  "{items[..items.size - 1].join(", ")} and {items[items.size - 1]}"
}

// The change as a parish's History list tells it.
fn Change.sentence(self) -> Text {
  moved = in_words(@villages.map(village => village_names[village]))
  told = match @verb {
    :found if moved == "" => "{@to} was founded {@when()}"
    :found => "{@to} was founded {@when()}, for {moved}"
    :split => "{@to} was split from {@from[0]} {@when()}, taking {moved}"
    :merge => "{in_words(@ended())} merged into {@to} {@when()}"
    :transfer if @from[0] == nowhere => "{moved} joined {@to} {@when()}"
    :transfer => "{moved} moved from {@from[0]} to {@to} {@when()}"
  }

  "{told}. {@note}"
}

// The parishes that the change ends.
fn Change.ended(self) -> List<Text> { @from.filter(parish => @verb is :merge and parish != @to) }

// Whether this is a merger that begins after a transfer's first year and ends before its last.
fn Change.is_inside(self, other: Change?) -> Bool {
  outer = other else return false
  @verb is :merge and outer.verb is :transfer and outer.first < @first and @last < outer.last
}

// Whether this is a merger that may have come in a transfer's doubtful years, however late it ends.
fn Change.may_be_during(self, other: Change?) -> Bool {
  outer = other else return false
  @verb is :merge and outer.verb is :transfer and @first <= outer.last
}

fn Change.clashes_with(self, earlier: Change) -> Bool {
  earlier.last > @last and not @is_inside(earlier)
}

type Model {
  changes: List<Change> = [],
  homes: List<Text> = first_homes,
  open: Set<Text> = Set.of(["A", "B"]),
  // For each village, the changes that moved it, apart from mergers inside its transfers.
  moves: List<List<Change>> = [[], [], [], [], [], []],
  // The years from which a parish did or didn't exist.
  turns: List<(Text, Int, Bool)> = [("A", 0, true), ("B", 0, true)],
  // The last doubtful year of a parish's foundation.
  founded_by: Map<Text, Int> = Map(),
  // The changes that founded or ended each parish.
  milestones: List<(Text, Change)> = [],
  duties: List<Duty> = [],
  aliases: List<Alias> = [],
}

fn Model.change_for(self, step: Step, first: Int, last: Int) -> Change {
  home = @homes[step.village]
  var from: List<Text> = [home], villages = List<Int>()
  if step.verb is :merge {
    from.retain(parish => parish != nowhere)
    for at, parish in parish_names {
      if step.others[at] and (@open.has(parish) or not step.is_careful) {
        _ = from.push_unique(parish)
      }
    }
  } else {
    if step.verb is :found { from = [nowhere] }
    villages.push(step.village)
    for other, is_named in step.others {
      if is_named { _ = villages.push_unique(other) }
    }

    if step.is_careful { villages.retain(village => @homes[village] == from[0]) }
  }

  to = parish_names[step.parish]
  Change { verb: step.verb, first, last, from, to, villages, note: "Deed {@changes.size}" }
}

fn Model.knows(self, parish: Str) -> Bool { @turns.any(turn => turn.0 == parish) }

fn Model.changes_to(self, parish: Text) -> List<Change> {
  @changes.filter(change => change.to == parish or change.from.has(parish))
}

fn Model.would_move(self, change: Change, village: Int) -> Bool {
  change.villages.has(village) or change.ended().has(@homes[village])
}

fn Model.allows(self, change: Change) -> Bool {
  Change { from, to, last, .. } = change
  if change.villages.any(village => @homes[village] != from[0]) { return false }
  for village, moves in @moves {
    if @would_move(change, village) and moves.last() is some(move) and change.clashes_with(move) {
      return false
    }
  }

  ended = change.ended()
  can_close = not ended.is_empty()
    and ended.all(
      parish => @open.has(parish)
        and not @changes_to(parish).any(earlier => change.clashes_with(earlier))
    )
  can_open = not @open.has(to) and @changes_to(to).all(earlier => earlier.last <= last)
  match change.verb {
    :found => can_open
    :split => @is_open_by(from[0], last) and can_open
    :merge => can_close and (@is_open_by(to, last) or not (@knows(to) or from.has(to)))
    :transfer =>
      (from[0] == nowhere or @is_open_by(from[0], last)) and @is_open_by(to, last) and from[0] != to
  }
}

fn Model.is_open_by(self, parish: Str, year: Int) -> Bool {
  @open.has(parish) and (@founded_by.get(parish) else 0) <= year
}

fn Model.apply(edit self, change: Change) {
  @changes.push(change)
  for village in 0..village_names.size {
    if @would_move(change, village) {
      @homes[village] = change.to
      if not change.is_inside(@moves[village].last()) { @moves[village].push(change) }
    }
  }

  if @open.add(change.to) {
    @turns.push((change.to, change.first, true))
    @founded_by[change.to] = change.last
    @milestones.push((change.to, change))
  }

  for parish in change.ended() {
    _ = @open.swap_remove(parish)
    @turns.push((parish, change.last + 1, false))
    @milestones.push((parish, change))
  }
}

data Stay { village: Text, parish: Text, joined: Change? = none, left: Change? = none }

fn Model.stays_of(self, at: Int) -> List<Stay> {
  village = village_names[at]
  var stays: List<Stay> = [Stay { village, parish: first_homes[at] }]
  for move in @moves[at] {
    stays[stays.size - 1].left = move
    stays.push(Stay { village, parish: move.to, joined: move })
  }

  stays
}

fn Model.stays(self) -> List<Stay> {
  List.filled_by(village_names.size, at => @stays_of(at)).flat_map(stays => stays)
}

// The mergers that the stay's parish goes through, during the transfer at either end of the stay.
fn Model.mergers_inside(self, stay: Stay) -> List<Change> {
  var found = List<Change>(), is_leaving = false
  for change in @changes {
    is_during = change.is_inside(stay.joined) or (is_leaving and change.may_be_during(stay.left))
    if is_during and change.ended().has(found.last()?.to else stay.parish) {
      // The village had gone when the parish ended.
      if change.when() == stay.left?.when() { break }
      found.push(change)
    }

    if change == stay.left { is_leaving = true }
  }

  found
}

// In a doubtful year this has both sides of the move, each followed through its mergers.
fn Model.parishes_of(self, village: Int, year: Int) -> List<Text> {
  var possible = Set<Text>()
  for stay in @stays_of(village) {
    if not stay.has(year) { continue }

    var side: List<Text> = [stay.parish]
    for merger in @mergers_inside(stay) {
      if year > merger.last { side.clear() }
      if year >= merger.first { side.push(merger.to) }
    }

    possible.extend(side)
  }

  possible.keys().sorted()
}

// The pages list such a village's stays in their own way, so they're only checked year by year.
fn Model.has_merger_inside(self, name: Str) -> Bool {
  village = village_names.find(name) else return false
  @stays_of(village).any(stay => not @mergers_inside(stay).is_empty())
}

fn Stay.has(self, year: Int) -> Bool { (@joined?.first else 0) <= year <= (@left?.last else 9999) }

fn Stay.dates(self) -> Text { "{@joined?.when() else "—"} | {@left?.when() else "—"}" }

fn Stay.reason(self) -> Text {
  change = @joined else return "Earliest known"
  "{change.verb.reason} {change.note}"
}

// The class and tooltip of each of a stay's bars in one of its years, from the bottom one up.
fn stay_bars(label: Str, is_certain: Bool) -> List<Text> {
  pale = "possible {label}, with the doubtful years"
  if is_certain { [pale, "certain {label}"] } else { [pale] }
}

fn Stay.bars(self, label: Str, year: Int) -> List<Text> {
  if not @has(year) { return [] }
  stay_bars(label, (@joined?.last else 0) < year < (@left?.first else 9999))
}

fn Stay.is_drawn(self) -> Bool {
  any year in first_year..=last_year { not @bars("", year).is_empty() }
}

fn Model.exists(self, parish: Str, year: Int) -> Bool {
  @turns.last_where(turn => turn.0 == parish and turn.1 <= year) is some(turn) and turn.2
}

// Every year that a run can have, some of which lie outside the site's.
const run_years: List<Int> = List.filled_by(45, at => 1600 + at)

fn Duty.name(self) -> Text { parish_names[@chapel] }

fn Duty.note(self) -> Text { "Licence {@runs[0].start}" }

fn Duty.records(self, kind: Int, year: Int) -> Bool { @runs.any(run => run.has(kind, year)) }

fn Duty.line(self) -> Text {
  var listed: List<Text> = [village_names[@first]]
  for at, name in village_names {
    if @others[at] { _ = listed.push_unique(name) }
  }

  "chapel | {@name()} | {listed.join("; ")} | {runs_text(@runs)} | {@note()}"
}

fn Model.home_of(self, chapel: Str) -> Int? {
  @duties.first_where(duty => duty.name() == chapel)?.first
}

fn Model.has_page(self, place: Str) -> Bool { @knows(place) or @home_of(place) is not none }

fn Model.records(self, chapel: Str, kind: Int, year: Int) -> Bool {
  @duties.any(duty => duty.name() == chapel and duty.records(kind, year))
}

fn Model.keeps(self, place: Str, kind: Int, year: Int) -> Bool {
  @exists(place, year) or @records(place, kind, year)
}

fn Model.serves(self, chapel: Str, village: Int, kind: Int, year: Int) -> Bool {
  @duties.any(
    duty => duty.name() == chapel
      and (duty.first == village or duty.others[village])
      and duty.records(kind, year)
      and @parishes_of(village, year).any(parish => @parishes_of(duty.first, year).has(parish))
  )
}

// The chapels that a village's row lists as such, in order of name.
fn Model.chapels_of(self, village: Int, kind: Int, year: Int) -> List<Text> {
  parish_names.filter(
    name => @serves(name, village, kind, year) and not @parishes_of(village, year).has(name)
  )
}

fn Model.is_certainly_a_parish(self, place: Str, year: Int) -> Bool {
  @exists(place, year)
    and not @milestones.any(
      ((name, change)) => name == place and change.first <= year <= change.last
    )
}

// Adds the lines that are possible, and checks that each of the others is refused by its line.
fn Model.with_chapels(take self, drawn: [Duty]) -> Model {
  var model = self
  for given in drawn {
    home = model.home_of(given.name()) else given.first
    duty = if given.is_careful { Duty { ..given, first: home } } else { given }
    clashes = run_years.any(
      year => duty.runs.any(run => run.has(run.kind, year))
        and model.is_certainly_a_parish(duty.name(), year)
    )
    if duty.first == home and not clashes {
      model.duties.push(duty)
      continue
    }

    model.check_last_is_refused((model.duties + [duty]).map(each => each.line()))
  }

  model
}

fn Model.check_last_is_refused(self, lines: [Text]) {
  text = ([history_text(@changes)] + lines).join("\n")
  _ = reading.parse(text) catch refusal {
    expect refusal.problems.map(problem => problem.line) == [text.lines().size]
    return
  }

  panic("the line is refused")
}

fn Alias.village(self) -> Int {
  if @is_careful { @first % village_names.size } else { @first }
}

fn Alias.written(self, pick: Int) -> Text {
  if @is_lower { spellings[pick].lower_ascii() } else { spellings[pick] }
}

fn Alias.line(self) -> Text {
  "alias | {@written(@village())} | {@others.map(pick => @written(pick)).join("; ")}"
}

// The village that has this name, as its own or otherwise.
fn Model.owner_of(self, pick: Int) -> Int? {
  if pick < village_names.size { return pick }
  @aliases.first_where(alias => alias.others.has(pick))?.village()
}

// A village's other names in alphabetical order, each as it was first written.
fn Model.other_names(self, village: Int) -> List<Text> {
  var found = List<Text>()
  for pick in village_names.size..spellings.size {
    alias = @aliases.first_where(line => line.others.has(pick)) else continue
    if alias.village() == village { found.push(alias.written(pick)) }
  }

  found
}

// Adds the lines that are possible, and checks that each of the others is refused by its line.
fn Model.with_aliases(take self, drawn: [Alias]) -> Model {
  var model = self
  for alias in drawn {
    village = alias.village()
    are_free = alias.others.all(pick => (model.owner_of(pick) else village) == village)
    if village < village_names.size and are_free {
      model.aliases.push(alias)
    } else {
      model.check_last_is_refused((model.aliases + [alias]).map(each => each.line()))
    }
  }

  model
}

fn Model.index_of_villages(self) -> List<Text> {
  var entries = copy village_names
  for village, name in village_names {
    entries += @other_names(village).map(other => "{other}, see {name}")
  }

  entries.sorted_by(entry => entry.cut(',').0.lower_ascii())
}

// The line with each village that it lists under any one of its names.
fn Model.respelled(self, line: Str, edit rng: random.Rng) -> Text {
  var fields: List<Text> = line.split_text(" | ").map(field => "{field}")
  at = match fields[0] {
    "found" | "split" | "transfer" => 3
    "chapel" => 2
    else => return line
  }

  var listed = List<Text>()
  for name in fields[at].split_text("; ") {
    village = village_names.find(name) else continue
    choices = [village_names[village]] + @other_names(village)
    listed.push(choices[rng.below(choices.size)])
  }

  fields[at] = listed.join("; ")
  fields.join(" | ")
}

// The years that pass the test, as in "1601–1603, 1610".
fn years_where(passes: fn(Int) -> Bool) -> Text {
  runs = run_years.split_where(year => not passes(year)).filter(run => not run.is_empty())
  runs
    .map(run => if run.size == 1 { "{run[0]}" } else { "{run[0]}–{run[run.size - 1]}" })
    .join(", ")
}

fn Run.has(self, kind: Int, year: Int) -> Bool {
  @kind == kind and 0 <= year - 1600 - @start <= @length
}

// The positions of the books to search: the originals, or else the copies.
fn cited(books: [Book], parish: Str, kind: Int, year: Int) -> List<Int> {
  var originals = List<Int>(), copies = List<Int>()
  for at, book in books {
    has_year = book.runs.any(run => run.has(kind, year))
    if parish_names[book.parish] != parish or not has_year { continue }
    if book.is_copy { copies.push(at) } else { originals.push(at) }
  }

  if originals.is_empty() { copies } else { originals }
}

fn citation(books: [Book], at: Int) -> Text {
  if books[at].is_copy { "Copy Office, R{at}" } else { "Original Office, R{at}" }
}

fn Run.label(self) -> Text {
  if @length == 0 { "{1600 + @start}" } else { "{1600 + @start}–{1600 + @start + @length}" }
}

// The book's years, as its parish's list of volumes gives them.
fn Book.contents(self) -> Text {
  runs = @runs.sorted_by(run => run.kind)
  runs
    .chunks_by(run => run.kind)
    .map(same => "{titles[same[0].kind]} {same.map(run => run.label()).join(", ")}")
    .join("; ")
}

fn advice(books: [Book], parish: Str, kind: Int, year: Int) -> Text {
  if parish == nowhere { return "Gap Try the neighbouring parishes" }
  found = cited(books, parish, kind, year)
  if found.is_empty() { return "Gap No register or copy is known" }
  found.map(at => citation(books, at)).join("")
}

// The same advice as a bar's class and tooltip.
fn advice_bar(books: [Book], parish: Str, kind: Int, year: Int, mark: Str = "") -> Text {
  found = cited(books, parish, kind, year)
  if found.is_empty() { return "gap {lane_label(parish)}{mark}, gap" }
  class = if books[found[0]].is_copy { "duplicate" } else { "original" }
  "{class} {parish}{mark}, {found.map(at => "R{at}").join(", ")}"
}

fn lane_label(parish: Str) -> Text {
  if parish == nowhere { "no known parish" } else { parish }
}

fn runs_text(runs: [Run]) -> Text {
  runs.map(run => "{kinds[run.kind]} {1600 + run.start}-{1600 + run.start + run.length}").join("; ")
}

fn book_lines(books: [Book]) -> List<Text> {
  var lines = List<Text>()
  for at, book in books {
    keyword = if book.is_copy { "duplicate" } else { "register" }
    lines.push("{keyword} | {parish_names[book.parish]} | {runs_text(book.runs)} | RO | R{at}")
  }

  lines
}

fn drawn_in(lane: Lane, year: Int) -> List<Text> {
  lane.bars_in(year).map(bar => "{bar.class} {bar.tooltip}")
}

// In each year that the village may be in the parish, the page lists and draws that once, under
// this name. It's certain if there's no other parish.
fn Model.check_shown_once(
  self,
  village: Int,
  parish: Text,
  name: Str,
  lines: [Text],
  lanes: [Lane],
) {
  label = lane_label(name)
  for year in first_year..=last_year {
    possible = @parishes_of(village, year)
    listed = lines.count(line => named_in([line], year).has(name))
    drawn = lanes.filter(lane => lane.label == label).flat_map(lane => drawn_in(lane, year))
    if possible.has(parish) {
      expect listed == 1 and drawn == stay_bars(label, possible.size == 1)
    } else {
      expect listed == 0 and drawn.is_empty()
    }
  }
}

// A timeline has a lane for each stay that touches the period, and then one for each kind of
// record.
fn check_timeline(
  lanes: [Lane],
  stays: [Stay],
  label: fn(Stay) -> Text,
  bars_for: fn(Int, Int) -> List<Text>,
) {
  drawn = stays.filter(stay => stay.is_drawn())
  expect lanes.size == drawn.size + kinds.size
  for at, stay in drawn {
    expect lanes[at].label == label(stay)
    for year in first_year..=last_year {
      expect drawn_in(lanes[at], year) == stay.bars(label(stay), year)
    }
  }

  for kind, lane in lanes[drawn.size..] {
    expect lane.label.lower_ascii() == kinds[kind]
    for year in first_year..=last_year {
      expect drawn_in(lane, year).sorted() == bars_for(kind, year).sorted()

      // No parish's bar hides another's.
      bars = lane.bars_in(year)
      expect bars.all(bar => bar.top > 0 and bar.height > 0)
      for at in 1..bars.size {
        expect bars[at].top == bars[at - 1].top + bars[at - 1].height
      }
    }
  }
}

fn Model.check_village(self, books: [Book], village: Int, text: Str) {
  others = @other_names(village)
  expect text.cut_text("</h1>\n").1?.cut_text("<figure").0
    == if others.is_empty() { "" } else { "<p>Also written {others.join("; ")}</p>\n" }

  stay_lines = section(text, "parishes")
  var stays = @stays_of(village), lanes = scraping.lanes(text, first_year, last_year)
  if @has_merger_inside(village_names[village]) {
    for parish in parish_names + [nowhere] {
      @check_shown_once(village, parish, parish, stay_lines, lanes)
      lanes.retain(lane => lane.label != lane_label(parish))
    }

    stays.clear()
  } else {
    expect stay_lines == stays.map(stay => "{stay.parish} | {stay.dates()} | {stay.reason()}")
  }

  check_timeline(
    lanes,
    stays,
    stay => lane_label(stay.parish),
    (kind, year) => @parishes_of(village, year).map(parish => advice_bar(books, parish, kind, year))
      + @chapels_of(village, kind, year)
        .map(chapel => advice_bar(books, chapel, kind, year, " (chapel)")),
  )

  for year in first_year..=last_year {
    expect named_in(stay_lines, year) == Set.of(@parishes_of(village, year))
  }

  for kind, kind_name in kinds {
    said = by_year(text, kind_name)
    expect said.size == last_year - first_year + 1
    for year in first_year..=last_year {
      chapels = @chapels_of(village, kind, year)
      expect said[year].first_items(chapels.size)
        == chapels.map(chapel => "{chapel} (chapel) | {advice(books, chapel, kind, year)}")
      expect said[year][chapels.size..].sorted() == @parishes_of(village, year)
        .map(parish => "{parish} | {advice(books, parish, kind, year)}")
    }

    for line in section(text, kind_name) {
      year = line.first_bytes(4).to_int() else continue
      expect line.contains("Could be in") == (@parishes_of(village, year).size > 1)
    }
  }
}

fn Model.check_chapel_lists(self, place: Text, text: Str) {
  var served = List<Text>(), standing = List<Text>()
  for village, name in village_names {
    var parts = List<Text>()
    for kind, title in titles {
      years = years_where(year => @serves(place, village, kind, year))
      if years != "" { parts.push("{title} {years}") }
    }

    if not parts.is_empty() { served.push("{name} | {parts.join("; ")}") }
  }

  for chapel in parish_names {
    home = @home_of(chapel) else continue
    years = years_where(
      year => (any kind in 0..kinds.size { @records(chapel, kind, year) })
        and @parishes_of(home, year).has(place)
    )
    if years != "" and chapel != place { standing.push("{chapel} | {years}") }
  }

  expect section_if_any(text, "served") == served and section_if_any(text, "chapels") == standing
  for duty in @duties {
    if duty.name() == place { expect text.contains(">{duty.note()}<") }
  }
}

fn Model.check_parish(self, books: [Book], parish: Text, text: Str) {
  stays = @stays().filter(stay => stay.parish == parish and not @has_merger_inside(stay.village))
  lanes = scraping.lanes(text, first_year, last_year)
  check_timeline(
    lanes.filter(lane => not @has_merger_inside(lane.label)),
    stays,
    stay => stay.village,
    (kind, year) => {
      if @keeps(parish, kind, year) { [advice_bar(books, parish, kind, year)] } else { [] }
    },
  )

  expect text.contains(if @knows(parish) { "<small>parish<" } else { "<small>chapel<" })
  @check_chapel_lists(parish, text)
  expect (if @knows(parish) { section(text, "history") } else { [] }).filter(
    line => line != "No change is known."
  ) == @changes_to(parish).map(change => change.sentence())

  var shelf = List<Text>()
  for at, book in books {
    if parish_names[book.parish] == parish {
      shelf.push("{citation(books, at)} | {book.contents()}")
    }
  }

  if shelf.is_empty() { shelf.push("No register or copy is known.") }
  expect section(text, "volumes") == shelf

  stay_lines = (if @knows(parish) { section(text, "villages") } else { [] }).filter(
    line => line != "No village is listed."
  )
  expect stay_lines.filter(line => not @has_merger_inside(line.cut(' ').0))
    == stays.map(stay => "{stay.village} | {stay.dates()}")
  for village, name in village_names {
    if @has_merger_inside(name) { @check_shown_once(village, parish, name, stay_lines, lanes) }
  }

  for year in first_year..=last_year {
    named = named_in(stay_lines, year)
    for village, name in village_names {
      expect named.has(name) == @parishes_of(village, year).has(parish)
    }

    expect named.is_empty() or @exists(parish, year)
  }

  for kind, kind_name in kinds {
    said = by_year(text, kind_name)
    expect said.size == last_year - first_year + 1
    for year in first_year..=last_year {
      expected = if @keeps(parish, kind, year) {
        advice(books, parish, kind, year)
      } else if @home_of(parish) is some(home) {
        "Not kept here. See {village_names[home]}"
      } else {
        "Not a parish in these years"
      }

      expect said[year] == [expected]
    }
  }
}

// The model after these changes, unless one of them is impossible.
fn replay(changes: [Change]) -> Model? {
  var model = Model {}
  for change in changes {
    if not model.allows(change) { return none }
    model.apply(change)
  }

  model
}

fn history_text(changes: [Change]) -> Text {
  (opening + changes.map(change => change.line())).join("\n")
}

// The changes in the order that the program chose for them, or none if it refused them.
fn chosen_order(changes: [Change]) -> List<Change>? {
  known = reading.parse(history_text(changes)) catch _ { return none }
  order = known.events.map(event => changes[event.line - opening.size - 1])
  expect order.map(change => change.line()).sorted()
    == changes.map(change => change.line()).sorted()
  expect order.map(change => (change.first, change.last)).is_sorted()
  order
}

// A change that's impossible now has to be refused, unless it fits earlier among those of its date.
fn Model.check_refused(self, change: Change) {
  expect chosen_order(@changes + [change]) is not some(order) or replay(order) is not none
}

// Whether one date has a village leave a parish and come back, or both founds a parish and ends it.
fn Model.depends_on_order(self) -> Bool {
  stays = @stays()
  for at, stay in stays {
    for later in stays[at + 1..] {
      is_back = later.village == stay.village and later.parish == stay.parish
      if is_back and later.joined?.when() == stay.left?.when() { return true }
    }
  }

  any founding in @changes {
    founding.verb is :found | :split
      and @changes.any(other => other.when() == founding.when() and other.ended().has(founding.to))
  }
}

// With its changes in this other order, the history is accepted and means the same.
fn Model.check_reordered(self, changes: [Change]) {
  if @depends_on_order() { return }

  order = chosen_order(changes) else panic("the history is accepted in any order")
  replayed = replay(order) else panic("the order that was chosen is possible")
  expect replayed.moves == @moves and Set.of(replayed.turns) == Set.of(@turns)
}

// Takes the steps that are possible, and checks that each of the others is refused.
fn play(steps: [Step]) -> Model {
  var model = Model {}, first = 1600, last = 1600
  for step in steps {
    match step.timing {
      :same => {}
      :wider => last += 1
      :later(wait, doubt) => {
        first += wait
        last = first + doubtful_years[doubt] - 1
      }
    }

    change = model.change_for(step, first, last)
    if model.allows(change) { model.apply(change) } else { model.check_refused(change) }
  }

  model
}

// The history with its lines mixed up. Books keep their order, and so do alias lines and the
// changes of one date.
fn Model.shuffled_text(self, books: [Book], seed: Int) -> Text {
  dates = @changes.chunks_by(change => (change.first, change.last))
  var piles = dates.map(changes => changes.map(change => change.line()))
  piles.push(book_lines(books))
  piles.push(@aliases.map(alias => alias.line()))
  for line in opening + @duties.map(duty => duty.line()) { piles.push([line]) }

  var draws = List<Int>(), rng = random.new(seed)
  for at, pile in piles { draws.grow_by(pile.size, at) }
  rng.shuffle(edit draws)
  draws.map(at => piles[at].remove(0)).join("\n")
}

fn Model.check_warnings(self, books: [Book], given: [Text]) {
  var expected = List<Text>()
  for pick, place in parish_names {
    if @has_page(place) and not books.any(book => book.parish == pick) {
      expected.push("no volume is listed for {place}")
    }

    for village, name in village_names {
      is_named =
        @duties.any(duty => duty.chapel == pick and (duty.first == village or duty.others[village]))
      is_served = any kind in 0..kinds.size {
        run_years.any(year => @serves(place, village, kind, year))
      }

      if is_named and not is_served { expected.push("{place} never serves {name}") }
    }
  }

  for at, book in books {
    place = parish_names[book.parish]
    is_stray = book.runs.any(
      run => run_years.any(year => run.has(run.kind, year) and not @keeps(place, run.kind, year))
    )
    if is_stray { expected.push("R{at}") }
  }

  expect given.map(warning => "{warning.cut_text(" has years").0}").sorted() == expected.sorted()
}

fn Model.check_site(self, listed: [Book], seed: Int) {
  var mixed = copy @changes, rng = random.new(seed)
  rng.shuffle(edit mixed)
  @check_reordered(mixed)

  books = listed.filter(book => @has_page(parish_names[book.parish]))
  if books != listed {
    expect reading.parse(@shuffled_text(listed, seed)) fails reading.Refusal { .. }
  }

  history = @shuffled_text(books, seed)
  known = reading.parse(history)
  @check_warnings(books, warnings.find(known))
  files = samples.files(known)
  scraping.check_links(files)
  if not @aliases.is_empty() {
    respelled = history.lines().map(line => @respelled(line, edit rng))
    expect samples.site_of(respelled.join("\n")) == files
  }

  expect files.count(file => file.path.starts_with("villages/")) == village_names.size
  expect section(files[0].contents, "villages") == @index_of_villages()
  expect section(files[0].contents, "parishes") == parish_names.filter(parish => @knows(parish))
  expect section_if_any(files[0].contents, "chapels")
    == parish_names.filter(name => @has_page(name) and not @knows(name))
  for village, name in village_names {
    @check_village(books, village, scraping.village_page(files, name))
  }

  for parish in parish_names {
    found = scraping.find_page(files, "parishes", parish)
    expect (found is not none) == @has_page(parish)
    if found is some(text) { @check_parish(books, parish, text) }
  }
}

test "the pages match the model, and just the impossible changes are refused" (
  steps: List<Step>,
  books: List<Book>,
  duties: List<Duty>,
  aliases: List<Alias>,
  seed: Int,
) {
  play(steps).with_chapels(duties).with_aliases(aliases).check_site(books, seed)
}

fn random_step(edit rng: random.Rng) -> Step {
  var others = [false; 6]
  for edit is_named in others { is_named = rng.below(2) == 0 }
  Step {
    verb: Verb.all[rng.below(4)],
    timing: match rng.below(8) {
      0..=3 => :same
      4 => :wider
      else => :later(1 + rng.below(3), rng.below(4))
    },
    village: rng.below(6),
    parish: rng.below(5),
    others,
    is_careful: rng.below(8) > 0,
  }
}

fn random_run(edit rng: random.Rng) -> Run {
  Run { kind: rng.below(3), start: rng.below(23), length: rng.below(12) }
}

fn random_book(edit rng: random.Rng) -> Book {
  runs = [random_run(edit rng), random_run(edit rng)]
  Book { parish: rng.below(5), is_copy: rng.below(2) == 0, runs }
}

// Generated lists are mostly short, so this makes sure that the rarer changes are reached.
test "busy histories match the model, and have every shape of change" {
  var models = List<Model>()
  for seed in 0..60 {
    var rng = random.new(seed)
    model = play(List.filled_by(24, _ => random_step(edit rng)))
    model.check_site(List.filled_by(12, _ => random_book(edit rng)), seed)
    models.push(model)
  }

  changes = models.flat_map(model => model.changes)
  for verb in [Verb.found, :split, :transfer] {
    expect changes.count(change => change.verb == verb and change.villages.size > 1) >= 5
  }

  expect changes.count(change => change.verb is :found and change.villages.is_empty()) >= 5
  expect changes.count(change => change.ended().size > 1) >= 5
  expect changes.count(change => change.from.has(change.to)) >= 5
  expect models.count(model => model.turns.count(turn => turn.0 == "A") > 2) >= 5  // A is restored.
}

// Transfers with many doubtful years, and mergers and other changes with few.
fn crowded_step(edit rng: random.Rng) -> Step {
  step = random_step(edit rng)
  match rng.below(6) {
    0 | 1 => Step { ..step, verb: :transfer, timing: :later(1, 3) }
    2 | 3 => Step { ..step, verb: :merge, timing: :later(1, rng.below(3)), others: [false; 6] }
    4 => Step { ..step, verb: :merge, timing: :later(1, rng.below(3)) }
    else => step
  }
}

test "histories with mergers inside transfers match the model" {
  set_time_limit(120s)
  var shapes = Map<Text, Int>()
  for seed in 0..200 {
    var rng = random.new(seed)
    model = play(List.filled_by(16, _ => crowded_step(edit rng)))
    model.check_site(List.filled_by(4, _ => random_book(edit rng)), seed)
    for stay in model.stays() {
      for at, merger in model.mergers_inside(stay) {
        (is_new, is_old) = (merger.is_inside(stay.joined), merger.may_be_during(stay.left))
        shapes.increment(
          if is_new and is_old { "between two" } else if is_new { "new" } else { "old" }
        )
        if is_old and not merger.is_inside(stay.left) { shapes.increment("ends late") }
        if at > 0 { shapes.increment("second") }
        if stay.left?.to == merger.to { shapes.increment("sides meet") }
      }
    }
  }

  expect shapes.size == 6 and shapes.all((_, count) => count >= 5)
}

fn random_duty(edit rng: random.Rng) -> Duty {
  Step { parish, village, others, is_careful, .. } = random_step(edit rng)
  runs = [random_run(edit rng), random_run(edit rng)]
  Duty { chapel: parish, first: village, others, runs, is_careful }
}

// Counts the harder cases that a village's row has.
fn Model.count_shapes(self, village: Int, kind: Int, year: Int, edit shapes: Map<Text, Int>) {
  (chapels, parishes) = (@chapels_of(village, kind, year), @parishes_of(village, year))
  if parishes.any(parish => @serves(parish, village, kind, year)) { shapes.increment("both ways") }
  if chapels.size > 1 { shapes.increment("several") }
  for chapel in chapels {
    if @home_of(chapel) == village { continue }
    if parishes.size > 1 { shapes.increment("doubtful") }
    if parishes == [nowhere] { shapes.increment("no parish") }
    if @exists(chapel, year) { shapes.increment("may be another's parish") }
    if @has_merger_inside(village_names[village]) { shapes.increment("merger inside") }
  }
}

test "histories with chapels match the model" {
  set_time_limit(120s)
  var shapes = Map<Text, Int>()
  for seed in 0..100 {
    var rng = random.new(seed)
    steps = List.filled_by(16, _ => if seed % 2 == 0 {
      crowded_step(edit rng)
    } else {
      random_step(edit rng)
    })

    model = play(steps).with_chapels(List.filled_by(12, _ => random_duty(edit rng)))
    model.check_site(List.filled_by(12, _ => random_book(edit rng)), seed)
    for village in 0..village_names.size {
      for year in first_year..=last_year { model.count_shapes(village, 0, year, edit shapes) }
    }
  }

  expect shapes.size == 6 and shapes.all((_, count) => count >= 5)
}

fn random_alias(edit rng: random.Rng) -> Alias {
  Alias {
    first: rng.below(14),
    others: [rng.below(14), 6 + rng.below(8)],
    is_lower: rng.below(2) == 0,
    is_careful: rng.below(8) > 0,
  }
}

test "histories with other names match the model, whichever names their lines use" {
  set_time_limit(120s)
  var respelled = Map<Text, Int>()
  for seed in 0..60 {
    var rng = random.new(seed)
    model = play(List.filled_by(24, _ => random_step(edit rng)))
      .with_chapels(List.filled_by(6, _ => random_duty(edit rng)))
      .with_aliases(List.filled_by(16, _ => random_alias(edit rng)))
    model.check_site(List.filled_by(4, _ => random_book(edit rng)), seed)
    for line in model.shuffled_text([], seed).lines() {
      if model.respelled(line, edit rng) != line { respelled.increment(line.cut(' ').0) }
    }
  }

  expect respelled.size == 4 and respelled.all((_, count) => count >= 5)
}

test "any two simple mergers during a transfer match the model, however their dates lie" {
  set_time_limit(120s)
  transfer = Change {
    verb: :transfer,
    first: 1605,
    last: 1609,
    from: ["A"],
    to: "B",
    villages: [0],
    note: "Deed",
  }

  var model = Model {}, first = transfer.first, last = transfer.last
  model.apply(transfer)
  for _ in 0..2 {
    begins = each(first..=1610)
    last = each((if begins == first { max(last, begins - 1) } else { begins - 1 })..=1610)
    first = begins
    (from, to) = each(("A", "B"), ("A", "C"), ("B", "A"), ("B", "C"), ("B", "D"), ("C", "D"))
    merger = Change { verb: :merge, first, last, from: [from], to, villages: [], note: "Deed" }
    if not model.allows(merger) { return model.check_refused(merger) }
    model.apply(merger)
  }

  model.check_site([], 0)
}

test "any three changes of one date may come in any order" {
  var steps = List<Step>()
  for verb in Verb.all {
    for village in 0..4 {
      for parish in 0..4 {
        steps.push(Step {
          verb,
          timing: :same,
          village,
          parish,
          others: [false; 6],
          is_careful: true,
        })
      }
    }
  }

  var models: List<Model> = [Model {}]
  for _ in 0..3 {
    models = models.flat_map(model => {
      changes = Set.of(steps.map(step => model.change_for(step, 1610, 1610))).keys()
      changes.filter_map(change => replay(model.changes + [change]))
    })
  }

  expect models.count(model => not model.depends_on_order()) > 1000
  for model in models {
    for order in [[0, 2, 1], [1, 0, 2], [1, 2, 0], [2, 0, 1], [2, 1, 0]] {
      model.check_reordered(order.map(at => model.changes[at]))
    }
  }
}
