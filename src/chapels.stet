// When a chapel recorded, whom it served, and where it stood.
import ./chapel_meaning { holds, is_in, names, records, serves, stands_in }
import ./coverage { Row }
import ./grouping { Entry }
import ./history { History, ParishId, VillageId }
import ./terms { Term, has_term }
import ./villages { Stay, may_be_in }
import ./volumes { Kind, Section }
import ./years { Span, Year, all_years, includes }

fn years_of(sections: [Section], kind: Kind) -> List<Span> {
  claim every year: Year { includes(result, year) == holds(sections, kind, year) }

  sections.filter(section => section.kind == kind).map(section => section.years)
}

// The years in which the place recorded this kind as a chapel.
pub fn years_recorded(history: History, chapel: ParishId, kind: Kind) -> List<Span> {
  claim every year: Year {
    includes(result, year) == records(history, chapel, kind, year)
  }

  history.duties(chapel).flat_map(duty => years_of(duty.sections, kind))
}

// The years of the period that a village with these stays may have spent in the parish.
fn years_spent(stays: [Stay], parish: ParishId?, period: Span) -> List<Span> {
  claim every year: Year {
    includes(result, year) == (period.has(year) and may_be_in(stays, parish, year))
  }

  stays.filter_map(stay => if stay.parish == parish { stay.possible_years(period) } else { none })
}

// The years of the stay in which one of the others has the same parish.
fn years_shared(mine: Stay, others: [Stay]) -> List<Span> {
  claim every year: Year {
    includes(result, year) == (mine.covers(year) and may_be_in(others, mine.parish, year))
  }

  possible = mine.possible_years(all_years) else return []
  years_spent(others, mine.parish, possible)
}

// The years in which two villages have a parish listed in common, or both have no known parish.
fn years_together(one: [Stay], other: [Stay]) -> List<Span> {
  claim every year: Year {
    includes(result, year)
      == any mine in one { mine.covers(year) and may_be_in(other, mine.parish, year) }
  }

  years.joined(one.flat_map(mine => years_shared(mine, other)))
}

pub fn years_served(
  history: History,
  chapel: ParishId,
  village: VillageId,
  kind: Kind,
) -> List<Span> {
  claim every year: Year {
    includes(result, year) == serves(history, chapel, village, kind, year)
  }

  home = history.parishes[chapel].chapel?.home else return []
  recorded = history.duties(chapel)
    .flat_map(duty => if duty.villages.has(village) { years_of(duty.sections, kind) } else { [] })
  together = years_together(history.villages[home].stays(), history.villages[village].stays())
  years.joined(years.shared(recorded, together))
}

pub spec fn has_all_that_name(history: History, village: VillageId, listed: [ParishId]) -> Bool {
  every chapel: ParishId {
    if names(history, chapel, village) { listed.has(chapel) }
  }
}

fn villages_named(history: History, chapel: ParishId) -> Set<VillageId> {
  claim every village: VillageId { result.has(village) == names(history, chapel, village) }

  Set.of(history.duties(chapel).flat_map(duty => duty.villages))
}

// For each village in order, the chapels whose lines name it.
pub fn by_village(history: History) -> List<List<ParishId>> {
  claim result.size == history.villages.size
  claim every village: VillageId, _ in history.villages {
    has_all_that_name(history, village, result[Int(village)])
  }

  var all = List<Entry<ParishId>>()
  for at in 0..history.parishes.size {
    invariant every village: VillageId, chapel: ParishId {
      if Int(chapel) < at and names(history, chapel, village) {
        all.has(Entry { at: Int(village), item: chapel })
      }
    }

    id = ParishId.at(history.parishes, at)
    all += villages_named(history, id).keys().map(village => Entry { at: Int(village), item: id })
  }

  grouping.by_place(all, history.villages.size)
}

// The years in which these chapels served the village with this kind, in order of their names.
fn terms_served(history: History, village: VillageId, named: [ParishId], kind: Kind) -> List<Term> {
  claim every term in result { term.place is not none }
  claim every chapel: ParishId, year: Year {
    has_term(result, chapel, year)
      == (named.has(chapel) and serves(history, chapel, village, kind, year))
  }

  var found = List<Term>()
  sorted = named.sorted_by(id => history.parishes[id].name.sort_key())
  for at, chapel in sorted {
    invariant every done: ParishId, year: Year {
      has_term(found, done, year)
        == (sorted[..at].has(done) and serves(history, done, village, kind, year))
    }

    found += terms.of_place(chapel, years_served(history, chapel, village, kind))
  }

  found
}

// The table on a village's page for one kind of record. `named` has the chapels whose lines name
// it.
pub fn village_table(
  history: History,
  village: VillageId,
  named: [ParishId],
  kind: Kind,
) -> List<Row> {
  proved require has_all_that_name(history, village, named)

  // Every year has one row, whose parishes and their volumes are as if there were no chapels.
  claim every year in history.period.first..=history.period.last {
    result.count(row => row.years.has(year)) == 1
  }

  claim every row in result {
    coverage.is_right_row(history, terms.of_village(history.villages[village]), kind, row)
  }

  // A chapel is listed for just the years that it served, unless it's listed as a parish.
  claim every row in result {
    every year in row.years.first..=row.years.last {
      every chapel: ParishId {
        (any source in row.chapels { source.place == chapel })
          == (serves(history, chapel, village, kind, year)
            and not is_in(history, village, chapel, year))
      }
    }
  }

  // Each has its own volumes or its own gap.
  claim every row in result {
    every year in row.years.first..=row.years.last {
      every source in row.chapels {
        source.place is not none and coverage.has_right_volumes(history, source, kind, year)
      }
    }
  }

  coverage.village_rows(
    history,
    history.villages[village],
    kind,
    terms_served(history, village, named, kind),
  )
}

// A village on a chapel's page, with the kinds and years for which it was served.
pub data Served { village: VillageId, sections: List<Section> }

fn sections_served(history: History, chapel: ParishId, village: VillageId) -> List<Section> {
  claim every kind: Kind, year: Year {
    holds(result, kind, year) == serves(history, chapel, village, kind, year)
  }

  Kind.all.flat_map(kind => years_served(history, chapel, village, kind)
    .map(span => Section { kind, years: span }))
}

// Each village that the chapel's lines list. One that it never serves has no sections.
fn named_with_sections(history: History, chapel: ParishId) -> List<Served> {
  claim every village: VillageId {
    (any entry in result { entry.village == village }) == names(history, chapel, village)
  }

  claim every entry in result {
    every kind: Kind, year: Year {
      holds(entry.sections, kind, year) == serves(history, chapel, entry.village, kind, year)
    }
  }

  villages_named(history, chapel)
    .keys()
    .map(village => Served { village, sections: sections_served(history, chapel, village) })
}

pub fn served(history: History, chapel: ParishId) -> List<Served> {
  // A chapel lists a village for just the kinds and years that it served there.
  claim every village: VillageId, kind: Kind, year: Year {
    (any entry in result {
      entry.village == village and holds(entry.sections, kind, year)
    }) == serves(history, chapel, village, kind, year)
  }

  named_with_sections(history, chapel).filter(entry => not entry.sections.is_empty())
}

// The villages that a chapel's lines list in vain.
pub fn never_served(history: History, chapel: ParishId) -> List<VillageId> {
  claim every village: VillageId {
    result.has(village)
      == (names(history, chapel, village)
        and every kind: Kind, year: Year { not serves(history, chapel, village, kind, year) })
  }

  named = named_with_sections(history, chapel)
  prove every entry in named {
    entry.sections.first() is not some(section)
      or serves(history, chapel, entry.village, section.kind, section.years.first)
  }

  named.filter(entry => entry.sections.is_empty()).map(entry => entry.village)
}

// A chapel on a parish's page, with the years in which it may have stood there while recording.
pub data Standing { chapel: ParishId, parish: ParishId, years: List<Span> }

fn years_in(history: History, chapel: ParishId, parish: ParishId) -> List<Span> {
  claim every year: Year {
    includes(result, year) == stands_in(history, chapel, parish, year)
  }

  home = history.parishes[chapel].chapel?.home else return []
  recorded = history.duties(chapel).flat_map(duty => duty.sections.map(section => section.years))
  there = years_spent(history.villages[home].stays(), parish, all_years)

  // These two steps spare the prover a long search.
  prove every year: Year { includes(there, year) == is_in(history, home, parish, year) }
  prove every year: Year {
    includes(recorded, year) == any duty in history.duties(chapel) {
      any section in duty.sections { section.years.has(year) }
    }
  }

  years.joined(years.shared(recorded, there))
}

// Each parish that the chapel stood in, apart from itself.
fn standings(history: History, chapel: ParishId) -> List<Standing> {
  claim every entry in result { entry.chapel == chapel }
  claim every parish: ParishId, year: Year {
    lists(result, chapel, parish, year)
      == (parish != chapel and stands_in(history, chapel, parish, year))
  }

  home = history.parishes[chapel].chapel?.home else return []
  parishes = Set.of(history.villages[home].stays().filter_map(stay => stay.parish))
  var found = List<Standing>()
  for parish in parishes {
    invariant every entry in found {
      entry.chapel == chapel and entry.parish != chapel and every year: Year {
        includes(entry.years, year) == stands_in(history, chapel, entry.parish, year)
      }
    }

    invariant every done: ParishId, year: Year {
      if not _rest.has(done) and done != chapel and stands_in(history, chapel, done, year) {
        any entry in found { entry.parish == done }
      }
    }

    spans = years_in(history, chapel, parish)
    if parish != chapel and not spans.is_empty() {
      found.push(Standing { chapel, parish, years: spans })
    }
  }

  found
}

spec fn lists(entries: [Standing], chapel: ParishId, parish: ParishId, year: Int) -> Bool {
  any entry in entries {
    entry.chapel == chapel and entry.parish == parish and includes(entry.years, year)
  }
}

// For each parish in order, the chapels that stood in it.
pub fn by_parish(history: History) -> List<List<Standing>> {
  claim result.size == history.parishes.size

  // A parish lists another place for just the years that it may have stood there as a chapel.
  claim every at, listed in result {
    every entry in listed { Int(entry.parish) == at }
  }

  claim every parish: ParishId, chapel: ParishId, year: Year {
    if history.has(parish) {
      lists(result[Int(parish)], chapel, parish, year)
        == (parish != chapel and stands_in(history, chapel, parish, year))
    }
  }

  var all = List<Standing>()
  for at in 0..history.parishes.size {
    invariant every parish: ParishId, chapel: ParishId, year: Year {
      lists(all, chapel, parish, year)
        == (Int(chapel) < at and parish != chapel and stands_in(history, chapel, parish, year))
    }

    all += standings(history, ParishId.at(history.parishes, at))
  }

  entries = all.map(standing => Entry { at: Int(standing.parish), item: standing })
  grouping.by_place(entries, history.parishes.size)
}
