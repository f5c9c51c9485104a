// Tries every way in which a history's changes could really have fallen. This knows no rule about
// which dates lie inside which: a parish should be listed just if some past has the village there.
import ./coverage
import ./reading

const first_year = 1604
const last_year = 1609

// A year has its very start and two later moments, so that either of two changes can come first.
const moments_in_a_year = 3

data Change { first: Int, last: Int, from: Char, to: Char, is_merger: Bool = true }

const transfer = Change { first: 1605, last: 1607, from: 'A', to: 'B', is_merger: false }

fn Change.line(self) -> Text {
  date = if @last < @first { "start of {@first}" } else { "{@first}-{@last}" }
  if @is_merger { "merge | {date} | {@from} -> {@to}" } else { "transfer | {date} | A -> B | U" }
}

fn Change.moments(self) -> List<Int> {
  start = @first * moments_in_a_year
  if @last < @first { return [start] }
  List
    .filled_by((@last - @first + 1) * moments_in_a_year, at => start + at)
    .filter(moment => moment % moments_in_a_year > 0)
}

// A parish is merged away after the mergers into it. A merger with just the transfer's date is
// taken to come after that, as README.md says.
fn Change.waits_for(self, earlier: Change) -> Bool {
  if earlier.is_merger {
    @from == earlier.to
  } else {
    @first == earlier.first and @last == earlier.last
  }
}

// A past gives each change its moment.
fn pasts(changes: [Change]) -> List<List<Int>> {
  var found: List<List<Int>> = [[]]
  for change in changes {
    found = found.flat_map(
      past => change.moments()
        .filter(moment => every at in 0..past.size {
          past[at] <= moment or not change.waits_for(changes[at])
        })
        .map(moment => past + [moment])
    )
  }

  found
}

// The transfer names its parishes as they were at its beginning, so a merger renames both.
fn parish_at(now: Int, changes: [Change], past: [Int]) -> Char {
  var here = transfer.from, there = transfer.to, has_moved = false
  for at, change in changes {
    if past[at] > now { continue }
    if not change.is_merger {
      has_moved = true
    } else {
      if here == change.from { here = change.to }
      if there == change.from { there = change.to }
    }
  }

  if has_moved { there } else { here }
}

fn any_merger() -> Change {
  first = each(transfer.first..=transfer.last + 1)
  (from, to) = each(('A', 'B'), ('A', 'C'), ('B', 'A'), ('B', 'C'), ('C', 'B'), ('C', 'D'))
  Change { first, last: each(first - 1..=transfer.last + 1), from, to }
}

test "a parish is listed for just the years that the village may really have spent there" {
  set_time_limit(120s)
  drawn = [transfer, any_merger(), any_merger()]
  lines = drawn.map(change => change.line()).join("\n")
  text = "{lines}\nsite | Dale | {first_year}-{last_year}\nparish | A | U\nparish | B\nparish | C"

  // The model checks which histories are refused.
  known = reading.parse(text) catch _ { return }
  changes = known.events.map(event => drawn[event.line - 1])
  possible = pasts(changes)
  for row in coverage.village_rows(known, known.villages[0], :burials) {
    listed = row.sources.map(source => "{known.parish_name(source.place)}")
    for year in row.years.first..=row.years.last {
      var real = Set<Char>()
      for past in possible {
        for moment in 0..moments_in_a_year {
          real.add(parish_at(year * moments_in_a_year + moment, changes, past))
        }
      }

      expect listed.sorted() == real.map(parish => "{parish}").sorted()
    }
  }
}
