// When a chapel recorded, whom it served, and where it stood.
import ./coverage { Row }
import ./history { History, ParishId, VillageId }
import ./villages { Stay }
import ./volumes { Kind, Section }
import ./years { Span, all_years }

fn years_of(sections: [Section], kind: Kind) -> List<Span> {
  sections.filter(section => section.kind == kind).map(section => section.years)
}

// The times when the place recorded this kind as a chapel.
pub fn recording(history: History, chapel: ParishId, kind: Kind) -> List<Stay> {
  spans = history.duties(chapel).flat_map(duty => years_of(duty.sections, kind))
  spans.map(span => Stay.throughout(chapel, span))
}

// The years in which two villages have a parish listed in common, or both have no known parish.
fn years_together(one: [Stay], other: [Stay]) -> List<Span> {
  var spans = List<Span>()
  for mine in one {
    possible = mine.possible_years(all_years) else continue
    for theirs in other {
      if mine.parish == theirs.parish and theirs.possible_years(possible) is some(span) {
        spans.push(span)
      }
    }
  }

  years.joined(spans)
}

pub fn years_served(
  history: History,
  chapel: ParishId,
  village: VillageId,
  kind: Kind,
) -> List<Span> {
  home = history.parishes[chapel].chapel?.home else return []
  recorded = history.duties(chapel)
    .flat_map(duty => if duty.villages.has(village) { years_of(duty.sections, kind) } else { [] })
  together = years_together(history.villages[home].stays(), history.villages[village].stays())
  years.joined(years.shared(recorded, together))
}

// For each village in order, the chapels whose lines name it.
pub fn by_village(history: History) -> List<List<ParishId>> {
  var lists = List.filled(history.villages.size, List<ParishId>())
  for id: ParishId, _ in history.parishes {
    for duty in history.duties(id) {
      for village in duty.villages {
        if lists[Int(village)].last() != id { lists[Int(village)].push(id) }
      }
    }
  }

  lists
}

// The table on a village's page for one kind of record. `named` has the chapels whose lines name
// it.
pub fn village_table(
  history: History,
  village: VillageId,
  named: [ParishId],
  kind: Kind,
) -> List<Row> {
  var services = List<Stay>()
  for chapel in named.sorted_by(id => history.parishes[id].name.sort_key()) {
    services += years_served(history, chapel, village, kind)
      .map(span => Stay.throughout(chapel, span))
  }

  coverage.village_rows(history, history.villages[village], kind, services)
}

// A village on a chapel's page, with the kinds and years for which it was served.
pub data Served { village: VillageId, sections: List<Section> }

fn sections_served(history: History, chapel: ParishId, village: VillageId) -> List<Section> {
  Kind.all.flat_map(kind => years_served(history, chapel, village, kind)
    .map(span => Section { kind, years: span }))
}

pub fn served(history: History, chapel: ParishId) -> List<Served> {
  var found = List<Served>()
  for village in Set.of(history.duties(chapel).flat_map(duty => duty.villages)) {
    sections = sections_served(history, chapel, village)
    if not sections.is_empty() { found.push(Served { village, sections }) }
  }

  found
}

// A chapel on a parish's page, with the years in which it may have stood there while recording.
pub data Standing { chapel: ParishId, years: List<Span> }

fn years_in(history: History, chapel: ParishId, parish: ParishId) -> List<Span> {
  home = history.parishes[chapel].chapel?.home else return []
  recorded = history.duties(chapel).flat_map(duty => duty.sections.map(section => section.years))
  there = years_together(history.villages[home].stays(), [Stay { parish }])
  years.joined(years.shared(recorded, there))
}

// For each parish in order, the chapels that stood in it, apart from itself.
pub fn by_parish(history: History) -> List<List<Standing>> {
  var lists = List.filled(history.parishes.size, List<Standing>())
  for chapel: ParishId, place in history.parishes {
    home = place.chapel?.home else continue
    for parish in Set.of(history.villages[home].stays().filter_map(stay => stay.parish)) {
      spans = years_in(history, chapel, parish)
      if parish != chapel and not spans.is_empty() {
        lists[Int(parish)].push(Standing { chapel, years: spans })
      }
    }
  }

  lists
}
