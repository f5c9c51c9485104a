// The lines of the histories that the model is tried on, as plain values and as the text that an
// editor would write.

pub const first_year = 1602
pub const last_year = 1620
pub const parish_names: List<Text> = ["A", "B", "C", "D", "E"]
pub const village_names: List<Text> = ["U", "V", "W", "X", "Y", "Z"]

// What an alias line may have: the villages' own names, two of the parishes', and new ones.
pub const spellings: List<Text> = village_names + ["A", "C", "Ut", "Vy", "Wa", "Xe", "Yo", "Zu"]
pub const kinds: List<Text> = ["baptisms", "marriages", "burials"]
pub const nowhere = "No known parish"
pub const first_homes: List<Text> = ["A", "A", "B", nowhere, "A", nowhere]

pub const opening: List<Text> = [
  "site | Dale | 1602-1620",
  "archive | RO | Office",
  "parish | A | U; V; Y",
  "parish | B | W",
  "village | X",
  "village | Z",
]

// Every year that a run can have, some of which lie outside the site's.
pub const run_years: List<Int> = List.filled_by(45, at => 1600 + at)

pub type ParishPick = Int where 0 <= it < 5
pub type VillagePick = Int where 0 <= it < 6
type SpellingPick = Int where 0 <= it < 14
type KindPick = Int where 0 <= it < 3
type Offset = Int where 0 <= it <= 22

pub table Verb | reason: Str {
  found        | "Parish founded"
  split        | "Parish split"
  merge        | "Parishes merged"
  transfer     | "Village transferred"
}

// A line of the history. Its doubtful years run from `first` to `last`.
pub data Change {
  verb: Verb,
  first: Int,
  last: Int,
  from: List<Text>,
  to: Text,
  villages: List<Int>,
  note: Text,
}

pub fn Change.line(self) -> Text {
  date = if @last < @first { "start of {@first}" } else { "{@first}-{@last}" }
  arrow = "{@from.filter(parish => parish != nowhere).join("; ")} -> {@to}"
  listed = @villages.map(village => village_names[village]).join("; ")
  match @verb {
    :found => "found | {date} | {@to} | {listed} | {@note}"
    :merge => "merge | {date} | {arrow} | {@note}"
    :split | :transfer => "{@verb.name} | {date} | {arrow} | {listed} | {@note}"
  }
}

pub fn Change.when(self) -> Text {
  if @last < @first { return "at the start of {@first}" }
  if @last == @first { "in {@first}" } else { "between {@first} and {@last}" }
}

// The parishes that the change ends.
pub fn Change.ended(self) -> List<Text> {
  @from.filter(parish => @verb is :merge and parish != @to)
}

// Whether this is a merger that begins after a transfer's first year and ends before its last.
pub fn Change.is_inside(self, other: Change?) -> Bool {
  outer = other else return false
  @verb is :merge and outer.verb is :transfer and outer.first < @first and @last < outer.last
}

// Whether this is a merger that may have come in a transfer's doubtful years, however late it ends.
pub fn Change.may_be_during(self, other: Change?) -> Bool {
  outer = other else return false
  @verb is :merge and outer.verb is :transfer and @first <= outer.last
}

pub fn history_text(changes: [Change]) -> Text {
  (opening + changes.map(change => change.line())).join("\n")
}

pub data Run { kind: KindPick, start: Offset, length: Offset }

pub fn Run.has(self, kind: Int, year: Int) -> Bool {
  @kind == kind and 0 <= year - 1600 - @start <= @length
}

fn runs_text(runs: [Run]) -> Text {
  runs.map(run => "{kinds[run.kind]} {1600 + run.start}-{1600 + run.start + run.length}").join("; ")
}

pub data Book { parish: ParishPick, is_copy: Bool, runs: [Run; 2] }

pub fn book_lines(books: [Book]) -> List<Text> {
  var lines = List<Text>()
  for at, book in books {
    keyword = if book.is_copy { "duplicate" } else { "register" }
    lines.push("{keyword} | {parish_names[book.parish]} | {runs_text(book.runs)} | RO | R{at}")
  }

  lines
}

// A chapel's line. A careful one begins with the same village as that chapel's first line.
pub data Duty {
  chapel: ParishPick,
  first: VillagePick,
  others: [Bool; 6],
  runs: [Run; 2],
  is_careful: Bool,
}

pub fn Duty.name(self) -> Text { parish_names[@chapel] }

pub fn Duty.note(self) -> Text { "Licence {@runs[0].start}" }

pub fn Duty.records(self, kind: Int, year: Int) -> Bool { @runs.any(run => run.has(kind, year)) }

pub fn Duty.line(self) -> Text {
  var listed: List<Text> = [village_names[@first]]
  for at, name in village_names {
    if @others[at] { _ = listed.push_unique(name) }
  }

  "chapel | {@name()} | {listed.join("; ")} | {runs_text(@runs)} | {@note()}"
}

// An alias line. A careful one begins with a village's own name.
pub data Alias { first: SpellingPick, others: [SpellingPick; 2], is_lower: Bool, is_careful: Bool }

pub fn Alias.village(self) -> Int {
  if @is_careful { @first % village_names.size } else { @first }
}

pub fn Alias.written(self, pick: Int) -> Text {
  if @is_lower { spellings[pick].lower_ascii() } else { spellings[pick] }
}

pub fn Alias.line(self) -> Text {
  "alias | {@written(@village())} | {@others.map(pick => @written(pick)).join("; ")}"
}
