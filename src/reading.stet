// Reads a whole history file, whose lines may be in any order.
import ./chronicle { Chronicle }
import ./history { Archive, History }
import ./statements { Change, Statement }

// A problem with the file as a whole has no line.
pub data Problem { line: Int?, message: Text }

pub data Refusal { problems: List<Problem> }

data Numbered { line: Int, statement: Statement }

fn refusal(line: Int?, message: Str) -> Refusal {
  Refusal { problems: [Problem { line, message }] }
}

fn parse_lines(file: [u8]) -> List<Numbered> {
  var parsed = List<Numbered>(), problems = List<Problem>()
  without_mark = file.strip_prefix("\u{feff}") else file
  for at, bytes in without_mark.split('\n').list() {
    line = at + 1
    text = bytes.utf8() else fail refusal(line, "this isn't UTF-8 text")
    found = statements.parse(text) catch mistake {
      problems.push(Problem { line, message: mistake.message })
      continue
    }

    if found is some(statement) { parsed.push(Numbered { line, statement }) }
  }

  if not problems.is_empty() { fail Refusal { problems } }
  parsed
}

fn begin(parsed: [Numbered]) -> Chronicle {
  var begun: Chronicle? = none
  for entry in parsed {
    :site(title, period) = entry.statement else continue
    if begun is not none { fail refusal(entry.line, "there's already a site line") }
    begun = Chronicle(title, period)
  }

  begun else fail refusal(none, "expected a line such as: site | Our parishes | 1538-1900")
}

// Tries every statement, so that the editor hears of all their mistakes at once.
fn for_each_statement(parsed: [Numbered], apply: fn(Statement) fails statements.Mistake) {
  var problems = List<Problem>()
  for entry in parsed {
    apply(entry.statement) catch mistake {
      problems.push(Problem { line: entry.line, message: mistake.message })
    }
  }

  if not problems.is_empty() { fail Refusal { problems } }
}

// Changes on the same date keep the file's order. This stops at the first mistake, since later
// changes would only echo it.
fn play_changes(edit story: Chronicle, parsed: [Numbered]) {
  var changes = List<(Int, Change)>()
  for entry in parsed {
    if entry.statement is :change(change) { changes.push((entry.line, change)) }
  }

  changes.sort_by(((_, change)) => (change.date.first_new, change.date.last_old))
  for (line, change) in changes {
    story.apply(line, change) catch mistake { fail refusal(line, mistake.message) }
  }
}

pub fn parse(file: [u8]) -> History {
  parsed = parse_lines(file)
  var story = begin(parsed)
  for_each_statement(parsed, statement => match statement {
    :archive(code, name, website) => story.add_archive(code, Archive { name, website })
    :parish(name, villages) => story.add_ancient_parish(name, villages)
    :village(name) => story.add_village(name, none)
    :site(_, _) | :change(_) | :volume(_) => {}
  })

  play_changes(edit story, parsed)
  for_each_statement(parsed, statement => {
    if statement is :volume(listing) { story.add_volume(listing) }
  })

  story.history
}
