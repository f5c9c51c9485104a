// When a chapel recorded, whom it served, and where it stood.
import ./coverage { Row }
import ./history { History, ParishId, VillageId }
import ./villages { Stay }
import ./volumes { Kind, Section }
import ./years { Span, all_years }

fn years_of(sections: [Section], kind: Kind) -> List<Span> {
  sections.filter(section => section.kind == kind).map(section => section.years)
}

// The times when the place recorded this kind as a chapel.
pub fn recording(history: History, chapel: ParishId, kind: Kind) -> List<Stay> {
  spans = history.duties(chapel).flat_map(duty => years_of(duty.sections, kind))
  spans.map(span => Stay.throughout(chapel, span))
}

// The years in which two villages have a parish listed in common, or both have no known parish.
fn years_together(one: [Stay], other: [Stay]) -> List<Span> {
  var spans = List<Span>()
  for mine in one {
    possible = mine.possible_years(all_years) else continue
    for theirs in other {
      if mine.parish == theirs.parish and theirs.possible_years(possible) is some(span) {
        spans.push(span)
      }
    }
  }

  years.joined(spans)
}

pub fn years_served(
  history: History,
  chapel: ParishId,
  village: VillageId,
  kind: Kind,
) -> List<Span> {
  home = history.parishes[chapel].chapel?.home else return []
  recorded = history.duties(chapel)
    .flat_map(duty => if duty.villages.has(village) { years_of(duty.sections, kind) } else { [] })
  together = years_together(history.villages[home].stays(), history.villages[village].stays())
  years.joined(years.shared(recorded, together))
}

// For each village in order, the chapels whose lines name it.
pub fn by_village(history: History) -> List<List<ParishId>> {
  var lists = List.filled(history.villages.size, List<ParishId>())
  for id: ParishId, _ in history.parishes {
    for duty in history.duties(id) {
      for village in duty.villages {
        if lists[Int(village)].last() != id { lists[Int(village)].push(id) }
      }
    }
  }

  lists
}

// The table on a village's page for one kind of record. `named` has the chapels whose lines name
// it.
pub fn village_table(
  history: History,
  village: VillageId,
  named: [ParishId],
  kind: Kind,
) -> List<Row> {
  var services = List<Stay>()
  for chapel in named.sorted_by(id => history.parishes[id].name.sort_key()) {
    services += years_served(history, chapel, village, kind)
      .map(span => Stay.throughout(chapel, span))
  }

  coverage.village_rows(history, history.villages[village], kind, services)
}
