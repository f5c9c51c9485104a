// Reads a whole history file, whose lines may be in any order.
import ./agenda { Agenda }
import ./chronicle { Chronicle }
import ./history { Archive, History }
import ./statements { Change, Statement }

// A problem with the file as a whole has no line.
pub data Problem { line: Int?, message: Text }

pub data Refusal { problems: List<Problem> }

data Numbered { line: Int, statement: Statement }

data Entry { line: Int, change: Change }

fn refusal(line: Int?, message: Str) -> Refusal {
  Refusal { problems: [Problem { line, message }] }
}

fn parse_line(bytes: [u8]) -> Statement? {
  text = bytes.utf8() else fail statements.Mistake { message: "this isn't UTF-8 text" }
  statements.parse(text)
}

fn parse_lines(file: [u8]) -> List<Numbered> {
  var parsed = List<Numbered>(), problems = List<Problem>()
  without_mark = file.strip_prefix("\u{feff}") else file
  lines = without_mark.split('\n').list()
  for at, bytes in lines {
    line = at + 1
    found = parse_line(bytes) catch mistake {
      problems.push(Problem { line, message: mistake.message })
      continue
    }

    if found is some(statement) { parsed.push(Numbered { line, statement }) }
  }

  if not problems.is_empty() { fail Refusal { problems } }
  parsed
}

fn begin(parsed: [Numbered]) -> Chronicle {
  var begun: Chronicle? = none
  for entry in parsed {
    :site(title, period) = entry.statement else continue
    if begun is not none { fail refusal(entry.line, "there's already a site line") }
    begun = Chronicle(title, period)
  }

  begun else fail refusal(none, "expected a line such as: site | Our parishes | 1538-1900")
}

// Tries every statement, so that the editor hears of all their mistakes at once.
fn for_each_statement(parsed: [Numbered], apply: fn(Statement) fails statements.Mistake) {
  var problems = List<Problem>()
  for entry in parsed {
    apply(entry.statement) catch mistake {
      problems.push(Problem { line: entry.line, message: mistake.message })
    }
  }

  if not problems.is_empty() { fail Refusal { problems } }
}

spec fn times_in(entries: [Entry], change: Change) -> Int {
  entries.count(entry => entry.change == change)
}

// The changes that were played have gained these entries, apart from those that are still waiting.
spec fn gains(was: [Change], now: [Change], entries: [Entry], waiting: [Entry]) -> Bool {
  every change: Change {
    now.count_of(change) + times_in(waiting, change)
      == was.count_of(change) + times_in(entries, change)
  }
}

spec fn times_stated(parsed: [Numbered], change: Change) -> Int {
  parsed.count(numbered => numbered.statement is :change(stated) and stated == change)
}

// Plays the changes of one date in the order of their lines, and comes back to any that can't
// happen yet. If that gets stuck it reports them all, since it can't tell which one holds up the
// others.
fn play_together(edit story: Chronicle, entries: [Entry]) {
  claim if succeeds { gains(old story.played, story.played, entries, []) }
  claim terminates

  var waiting = copy entries, is_forced = false
  var to_do = Agenda(entries.map(entry => entry.change.action))
  while not waiting.is_empty() {
    invariant gains(old story.played, story.played, entries, waiting)
    decreases waiting.size + if is_forced { 0 } else { 1 }

    var left = List<Entry>(), problems = List<Problem>()
    for at, entry in waiting {
      invariant gains(old story.played, story.played, entries, left + waiting[at..])
      invariant left.size <= at and (not is_forced or problems.size == left.size)

      if not is_forced and to_do.holds_back(entry.change.action) {
        left.push(entry)
        continue
      }

      story.apply(entry.line, entry.change) catch mistake {
        problems.push(Problem { line: entry.line, message: mistake.message })
        left.push(entry)
        continue
      }

      to_do.cross_off(entry.change.action)
    }

    if left.size == waiting.size {
      if not problems.is_empty() { fail Refusal { problems } }
      is_forced = true  // Mergers are waiting for each other, so playing them finds the mistake.
    }

    waiting = left
  }
}

// This stops at the first date with a mistake, since later changes would only echo it.
fn play_changes(edit story: Chronicle, parsed: [Numbered]) {
  // No change is left out, played twice or made up.
  claim if succeeds {
    every change: Change {
      story.played.count_of(change)
        == (old story.played).count_of(change) + times_stated(parsed, change)
    }
  }

  var entries = List<Entry>()
  for at, numbered in parsed {
    invariant every change: Change {
      times_in(entries, change) == times_stated(parsed[..at], change)
    }

    if numbered.statement is :change(change) { entries.push(Entry { line: numbered.line, change }) }
  }

  entries.sort_by(entry => (entry.change.date.first_new, entry.change.date.last_old))
  dates = entries.chunks_by(entry => entry.change.date)
  prove dates.flat_map(together => together) == entries
  for at, together in dates {
    invariant gains(old story.played, story.played, dates[..at].flat_map(done => done), [])

    play_together(edit story, together)
  }
}

fn chronicle_of(parsed: [Numbered]) -> Chronicle {
  // The finished chronicle has had each of the file's changes once, and no other.
  claim if succeeds {
    every change: Change {
      result.played.count_of(change) == times_stated(parsed, change)
    }
  }

  var story = begin(parsed)
  for_each_statement(parsed, statement => match statement {
    :archive(code, name, website) => story.add_archive(code, Archive { name, website })
    :parish(name, villages) => story.add_ancient_parish(name, villages)
    :village(name) => story.add_village(name, none)
    :site(_, _) | :change(_) | :chapel(_) | :alias(_, _) | :volume(_) => {}
  })

  for_each_statement(parsed, statement => {
    if statement is :alias(village, other_names) { story.add_other_names(village, other_names) }
  })

  play_changes(edit story, parsed)

  for_each_statement(parsed, statement => {
    if statement is :chapel(line) { story.add_chapel(line) }
  })

  for_each_statement(parsed, statement => {
    if statement is :volume(listing) { story.add_volume(listing) }
  })

  story
}

pub fn parse(file: [u8]) -> History {
  claim if succeeds { result.has_stays_within_lives() }
  claim if succeeds { result.has_unambiguous_names() }

  chronicle_of(parse_lines(file)).history
}
