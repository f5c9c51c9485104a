// What a parish's or a chapel's page says. It's drawn from the same stays and volumes as the
// village pages.
import ./chapel_meaning
import ./chapels
import ./coverage { Row, Source, is_right_row }
import ./grouping { Entry }
import ./history { History, ParishId, VillageId, is_within_a_life }
import ./spells { Spell }
import ./terms { Term, has_term }
import ./villages { Stay, Village, may_be_in }
import ./volumes { Kind }
import ./years { Span, Year, all_years, includes }

spec fn existed(history: History, parish: ParishId, year: Int) -> Bool {
  history.has(parish) and any life in history.parishes[parish].lives { life.covers(year) }
}

fn years_existed(history: History, parish: ParishId) -> List<Span> {
  claim every year: Year { includes(result, year) == existed(history, parish, year) }

  history.parishes[parish].lives.filter_map(
    life => all_years.possibly_between(life.founded, life.ended)
  )
}

// The years in which the place kept this kind of record, as a parish or as a chapel.
pub fn terms_kept(history: History, place: ParishId, kind: Kind) -> List<Term> {
  claim every term in result { term.place == place }
  claim every year: Year {
    has_term(result, place, year)
      == (existed(history, place, year) or chapel_meaning.records(history, place, kind, year))
  }

  spans = years_existed(history, place) + chapels.years_recorded(history, place, kind)
  terms.of_place(place, spans)
}

// The table on a parish's or a chapel's page for one kind of record. A row has no sources if that
// wasn't kept there in its years.
pub fn parish_rows(history: History, parish: ParishId, kind: Kind) -> List<Row> {
  claim coverage.tiles(result, history.period.first, history.period.last)
  claim every row in result {
    is_right_row(history, terms_kept(history, parish, kind), kind, row)
  }

  claim every row in result { row.sources.size <= 1 }

  coverage.rows(history, terms_kept(history, parish, kind), kind)
}

// If a village's row sends the reader to this parish for the year, the parish's row has one
// source, with the same volumes. So it doesn't say that there was no such parish.
spec fn confirms(parish_row: Row, sources: [Source], parish: ParishId, year: Int) -> Bool {
  not parish_row.years.has(year) or every cited in sources {
    if cited.place == parish {
      parish_row.sources is [own]
        and own.place == parish
        and every at: Int { own.volumes.has(at) == cited.volumes.has(at) }
    }
  }
}

proof fn exists_throughout(history: History, stay: Stay, parish: ParishId, year: Int) {
  require is_within_a_life(history.parishes, stay), stay.parish == parish, stay.covers(year)

  claim existed(history, parish, year)
}

pub proof fn tables_agree(
  history: History,
  village: Village,
  parish: ParishId,
  kind: Kind,
  chapel_terms: [Term],
  year: Int,
) {
  // Every history that's published meets this condition, as `site.each_file` requires.
  claim if history.has_stays_within_lives() and history.villages.has(village) {
    if coverage.village_rows(history, village, kind, chapel_terms) returns village_table {
      if parish_rows(history, parish, kind) returns parish_table {
        every one in village_table {
          every other in parish_table {
            not one.years.has(year) or confirms(other, one.sources, parish, year)
          }
        }
      }
    }
  }

  prove if history.has_stays_within_lives() and history.villages.has(village) {
    every stay in village.stays() { is_within_a_life(history.parishes, stay) }
  }

  prove every stay in village.stays() {
    if is_within_a_life(history.parishes, stay) and stay.parish == parish and stay.covers(year) {
      existed(history, parish, year)
    }
  } by {
    exists_throughout(history, stay, parish, year)
  }

  // Both tables have the right volumes for the parish. Saying so spares the prover a long search.
  prove if coverage.village_rows(history, village, kind, chapel_terms) returns village_table {
    every one in village_table {
      if one.years.has(year) {
        every cited in one.sources {
          may_be_in(village.stays(), cited.place, year)
            and coverage.has_right_volumes(history, cited, kind, year)
        }
      }
    }
  }

  prove if existed(history, parish, year)
      and parish_rows(history, parish, kind) returns parish_table {
    every other in parish_table {
      if other.years.has(year) {
        other.sources is [own]
          and own.place == parish
          and coverage.has_right_volumes(history, own, kind, year)
      }
    }
  }
}

// Wherever a village's table names a chapel, that chapel's table has the same volumes or the same
// gap, and doesn't say "Not kept here".
pub proof fn chapel_tables_agree(
  history: History,
  village: VillageId,
  named: [ParishId],
  chapel: ParishId,
  kind: Kind,
  year: Int,
) {
  require chapels.has_all_that_name(history, village, named)

  claim if chapels.village_table(history, village, named, kind) returns village_table {
    if parish_rows(history, chapel, kind) returns chapel_table {
      every one in village_table {
        every other in chapel_table {
          not one.years.has(year) or confirms(other, one.chapels, chapel, year)
        }
      }
    }
  }

  prove if chapels.village_table(history, village, named, kind) returns village_table {
    every one in village_table {
      if one.years.has(year) {
        every cited in one.chapels {
          if cited.place == chapel {
            chapel_meaning.records(history, chapel, kind, year)
              and coverage.has_right_volumes(history, cited, kind, year)
          }
        }
      }
    }
  }

  prove if chapel_meaning.records(history, chapel, kind, year)
      and parish_rows(history, chapel, kind) returns chapel_table {
    every other in chapel_table {
      if other.years.has(year) {
        other.sources is [own]
          and own.place == chapel
          and coverage.has_right_volumes(history, own, kind, year)
      }
    }
  }
}

// One spell in a parish, by the village at this position in the history.
pub data Member { village: Size, spell: Spell }

spec fn is_listed(lists: [List<Member>], village: Int, spell: Spell) -> Bool {
  id = spell.stay.parish else return true
  Int(id) < lists.size
    and any member in lists[Int(id)] { member.village == village and member.spell == spell }
}

// For each parish in order, the villages that have ever been in it.
pub fn members(history: History) -> List<List<Member>> {
  claim result.size == history.parishes.size

  // A parish lists no spell that the village doesn't have, and leaves none out.
  claim every parish, listed in result {
    every member in listed {
      member.village < history.villages.size
        and spells.of(history.villages[member.village]).has(member.spell)
        and member.spell.stay.parish is some(id)
        and Int(id) == parish
    }
  }

  claim every at, village in history.villages {
    every spell in spells.of(village) { is_listed(result, at, spell) }
  }

  var all = List<Entry<Member>>()
  for at, village in history.villages {
    invariant every entry in all {
      entry.item.village < at
        and spells.of(history.villages[entry.item.village]).has(entry.item.spell)
        and entry.item.spell.stay.parish is some(id)
        and Int(id) == entry.at
    }

    invariant every done in 0..at {
      every spell in spells.of(history.villages[done]) { is_entered(all, done, spell) }
    }

    all += entries_of(at, spells.of(village))
  }

  grouping.by_place(all, history.parishes.size)
}

spec fn is_entered(entries: [Entry<Member>], village: Int, spell: Spell) -> Bool {
  id = spell.stay.parish else return true
  any entry in entries {
    entry.at == Int(id) and entry.item.village == village and entry.item.spell == spell
  }
}

// A spell in no known parish is on no parish's page.
fn entries_of(village: Size, shown: [Spell]) -> List<Entry<Member>> {
  claim every spell in shown { is_entered(result, village, spell) }

  shown.filter_map(spell => Entry {
    at: Int(try spell.stay.parish),
    item: Member { village, spell },
  })
}
