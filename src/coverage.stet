// Matches years to volumes. The tables on village pages and on parish pages both come from here.
import ./history { History, ParishId }
import ./terms { Term, has_term }
import ./villages { Village }
import ./volumes { Kind, is_worth_searching }
import ./years { Span, Year }

// One parish or chapel to search, with the positions of the volumes on its shelf. No volumes means
// a gap.
pub data Source { place: ParishId?, volumes: List<Int> }

// A run of years with the same advice. It has several sources while the parish is in doubt. In a
// village's table, the chapels that served it are kept apart from those.
pub data Row { years: Span, sources: List<Source>, chapels: List<Source> = [] }

pub spec fn has_right_volumes(history: History, source: Source, kind: Kind, year: Int) -> Bool {
  history.has(source.place) and every at: Int {
    source.volumes.has(at) == is_worth_searching(history.shelf(source.place), at, kind, year)
  }
}

spec fn has_no_place_twice(sources: [Source]) -> Bool {
  every later in 0..sources.size {
    every earlier in 0..later { sources[earlier].place != sources[later].place }
  }
}

// The sources are just the places that have a term in the year, each with just the right volumes.
pub spec fn is_right(
  history: History,
  terms: [Term],
  kind: Kind,
  year: Int,
  sources: [Source],
) -> Bool {
  (every term in terms {
    if term.years.has(year) {
      any source in sources { source.place == term.place }
    }
  })
    and has_no_place_twice(sources)
    and every source in sources {
      has_term(terms, source.place, year) and has_right_volumes(history, source, kind, year)
    }
}

// The chapels are just those that serve in the year and aren't listed as parishes, each with just
// the right volumes.
pub spec fn are_right_chapels(
  history: History,
  terms: [Term],
  kind: Kind,
  chapel_terms: [Term],
  year: Int,
  chapels: [Source],
) -> Bool {
  (every term in chapel_terms {
    if term.years.has(year) and not has_term(terms, term.place, year) {
      any chapel in chapels { chapel.place == term.place }
    }
  })
    and has_no_place_twice(chapels)
    and every chapel in chapels {
      has_term(chapel_terms, chapel.place, year)
        and not has_term(terms, chapel.place, year)
        and has_right_volumes(history, chapel, kind, year)
    }
}

fn sources_in(history: History, terms: [Term], kind: Kind, year: Year) -> List<Source> {
  claim is_right(history, terms, kind, year, result)

  var sources = List<Source>()
  for term in terms {
    // A village that left a parish and came back can have two terms there in one doubtful year.
    if not term.years.has(year) or sources.any(source => source.place == term.place) { continue }
    sources.push(Source {
      place: term.place,
      volumes: volumes.to_search(history.shelf(term.place), kind, year),
    })
  }

  sources
}

spec fn is_steady(history: History, term: Term, kind: Kind, from: Int, year: Int) -> Bool {
  history.has(term.place)
    and term.years.has(year) == term.years.has(from)
    and every volume in history.shelf(term.place) {
      volumes.records(volume, kind, year) == volumes.records(volume, kind, from)
    }
}

// A year of the period until which no term or volume begins or ends.
fn steady_until(history: History, terms: [Term], kind: Kind, from: Year) -> Year {
  require from <= history.period.last
  claim from <= result <= history.period.last
  claim every term in terms {
    every year in from..=result { is_steady(history, term, kind, from, year) }
  }

  var last = history.period.last
  for term in terms {
    last =
      volumes.steady_until(history.shelf(term.place), kind, from, term.steady_until(from, last))
  }

  last
}

pub spec fn is_right_row(history: History, terms: [Term], kind: Kind, row: Row) -> Bool {
  every year in row.years.first..=row.years.last {
    is_right(history, terms, kind, year, row.sources)
  }
}

pub spec fn has_right_chapels(
  history: History,
  terms: [Term],
  kind: Kind,
  chapel_terms: [Term],
  row: Row,
) -> Bool {
  every year in row.years.first..=row.years.last {
    are_right_chapels(history, terms, kind, chapel_terms, year, row.chapels)
  }
}

fn row_from(history: History, terms: [Term], kind: Kind, chapel_terms: [Term], first: Year) -> Row {
  require first <= history.period.last
  claim result.years.first == first and result.years.last <= history.period.last
  claim is_right_row(history, terms, kind, result)
  claim has_right_chapels(history, terms, kind, chapel_terms, result)

  last =
    min(steady_until(history, terms, kind, first), steady_until(history, chapel_terms, kind, first))
  sources = sources_in(history, terms, kind, first)
  chapels = sources_in(history, chapel_terms, kind, first)
    .filter(chapel => not sources.any(source => source.place == chapel.place))

  Row { years: Span { first, last }, sources, chapels }
}

// The rows run from `first` to `last` with no year left out or repeated.
pub spec fn tiles(rows: [Row], first: Int, last: Int) -> Bool {
  if rows.is_empty() { return last == first - 1 }
  rows[0].years.first == first
    and rows[rows.size - 1].years.last == last
    and every at in 1..rows.size { rows[at].years.first == rows[at - 1].years.last + 1 }
}

// Where to look for one kind of record in each year of the period. In a village's table, the
// chapels' terms are the years in which they served it with that kind.
pub fn rows(history: History, terms: [Term], kind: Kind, chapel_terms: [Term] = []) -> List<Row> {
  claim tiles(result, history.period.first, history.period.last)
  claim every row in result { is_right_row(history, terms, kind, row) }
  claim every row in result { has_right_chapels(history, terms, kind, chapel_terms, row) }

  var done = List<Row>(), next: Int = history.period.first
  while next <= history.period.last {
    invariant history.period.first <= next <= history.period.last + 1
    invariant tiles(done, history.period.first, next - 1)

    var row = row_from(history, terms, kind, chapel_terms, next)
    next = row.years.last + 1

    // The advice doesn't change where, say, a copy ends while the original goes on.
    if done.last() is some(previous)
        and previous.sources == row.sources
        and previous.chapels == row.chapels {
      row.years = Span { first: previous.years.first, last: row.years.last }
      _ = done.pop()
    }

    done.push(row)
  }

  done
}

proof fn tiles_have(rows: [Row], first: Int, last: Int, year: Int) {
  require tiles(rows, first, last)

  claim rows.count(row => row.years.has(year)) == if first <= year <= last { 1 } else { 0 }
  claim first <= last + 1

  if rows.last() is some(row) {
    tiles_have(rows[..rows.size - 1], first, row.years.first - 1, year)
  }
}

proof fn a_certain_year_has_one_source(
  history: History,
  village: Village,
  kind: Kind,
  table: [Row],
  made: Size,
  year: Int,
) {
  require every row in table { is_right_row(history, terms.of_village(village), kind, row) }
  require every row in table { not row.sources.is_empty() }
  require village.is_certain_after(made, year)

  claim lists_only(table, village.parish_after(made), year)

  prove every row in table {
    if row.years.has(year) {
      row.sources is [source] and source.place == village.parish_after(made)
    }
  } by {
    prove every source in row.sources { source.place == village.parish_after(made) } by {
      villages.a_certain_year_is_in_one_parish(village, made, year, source.place)
    }
  }
}

// A village's rows for one kind of record. Their sources don't depend on the chapels.
pub fn village_rows(
  history: History,
  village: Village,
  kind: Kind,
  chapel_terms: [Term] = [],
) -> List<Row> {
  claim every row in result { is_right_row(history, terms.of_village(village), kind, row) }
  claim every row in result {
    has_right_chapels(history, terms.of_village(village), kind, chapel_terms, row)
  }

  // Every year is in one row, and that row shows a volume or a gap.
  claim every year in history.period.first..=history.period.last {
    result.count(row => row.years.has(year)) == 1
  } by {
    tiles_have(result, history.period.first, history.period.last, year)
  }

  claim every row in result { not row.sources.is_empty() } by {
    villages.every_year_has_a_stay(village, row.years.first)
  }

  // Both sides of a move are listed throughout its doubtful years.
  claim every at, move in village.moves {
    every year in move.date.first_new..=move.date.last_old {
      lists_a_stay(result, village, 0, at, year)
        and lists_a_stay(result, village, at + 1, village.moves.size, year)
    }
  } by {
    villages.stays_leave_no_gap(village, 0, at, year)
    villages.stays_leave_no_gap(village, at + 1, village.moves.size, year)
  }

  // Each side is the move's own parish, unless a merger ends that inside the move's years.
  claim every at, move in village.moves {
    every year in move.date.first_new..=move.date.last_old {
      (village.old_side_merges(at) or lists(result, village.parish_after(at), year))
        and (village.new_side_merges(at) or lists(result, move.to, year))
    }
  } by {
    villages.a_doubtful_year_is_in_both_parishes(village, at, year)
  }

  // In any other year, just the village's one parish is listed.
  claim every made in 0..=village.moves.size {
    every year in history.period.first..=history.period.last {
      if village.is_certain_after(made, year) {
        lists_only(result, village.parish_after(made), year)
      }
    }
  } by {
    a_certain_year_has_one_source(history, village, kind, result, made, year)
  }

  rows(history, terms.of_village(village), kind, chapel_terms)
}

spec fn lists(rows: [Row], parish: ParishId?, year: Int) -> Bool {
  every row in rows {
    if row.years.has(year) {
      any source in row.sources { source.place == parish }
    }
  }
}

// One of the village's stays from `first` to `last` covers the year, and its parish is listed.
spec fn lists_a_stay(rows: [Row], village: Village, first: Int, last: Int, year: Int) -> Bool {
  any made in 0..=village.moves.size {
    stay = village.stay_after(made)
    first <= made <= last and stay.covers(year) and lists(rows, stay.parish, year)
  }
}

spec fn lists_only(rows: [Row], parish: ParishId?, year: Int) -> Bool {
  every row in rows {
    if row.years.has(year) { row.sources is [source] and source.place == parish }
  }
}
