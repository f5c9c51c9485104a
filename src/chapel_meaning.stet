// What a chapel's lines mean, a year at a time. Only claims use this, and it shares no code with
// the runs of years that the pages are made from.
import ./history { Duty, History, ParishId, VillageId }
import ./name_meaning
import ./statements { ChapelLine }
import ./volumes { Kind, Section }

pub spec fn holds(sections: [Section], kind: Kind, year: Int) -> Bool {
  any section in sections {
    section.kind == kind and section.years.first <= year <= section.years.last
  }
}

pub spec fn lines_of(history: History, place: ParishId) -> [Duty] {
  if history.has(place) and history.parishes[place].chapel is some(chapel) {
    chapel.duties
  } else {
    []
  }
}

pub spec fn home_of(history: History, place: ParishId) -> VillageId? {
  if history.has(place) and history.parishes[place].chapel is some(chapel) {
    chapel.home
  } else {
    none
  }
}

// Whether the village's tables list this parish, or no known parish, for the year.
pub spec fn is_in(history: History, id: VillageId, parish: ParishId?, year: Int) -> Bool {
  history.villages.get(Int(id)) is some(village) and any made in 0..=village.moves.size {
    village.stay_after(made).parish == parish and village.stay_after(made).covers(year)
  }
}

pub spec fn names(history: History, chapel: ParishId, village: VillageId) -> Bool {
  any line in lines_of(history, chapel) { line.villages.has(village) }
}

pub spec fn records(history: History, chapel: ParishId, kind: Kind, year: Int) -> Bool {
  any line in lines_of(history, chapel) { holds(line.sections, kind, year) }
}

// For a line's kinds and years, a chapel serves each of that line's villages that has a parish
// listed in common with its first.
pub spec fn serves(
  history: History,
  chapel: ParishId,
  village: VillageId,
  kind: Kind,
  year: Int,
) -> Bool {
  (any line in lines_of(history, chapel) {
    line.villages.has(village) and holds(line.sections, kind, year)
  })
    and home_of(history, chapel) is some(home)
    and any parish: ParishId? {
      is_in(history, home, parish, year) and is_in(history, village, parish, year)
    }
}

// Whether the chapel may have stood in the parish while it recorded.
pub spec fn stands_in(history: History, chapel: ParishId, parish: ParishId, year: Int) -> Bool {
  (any line in lines_of(history, chapel) {
    any section in line.sections { section.years.has(year) }
  })
    and home_of(history, chapel) is some(home)
    and is_in(history, home, parish, year)
}

// The place has gained this line, and stands in the line's first village.
pub spec fn has_gained(was: History, now: History, place: ParishId, line: ChapelLine) -> Bool {
  lines_of(now, place).last() is some(duty)
    and lines_of(now, place) == lines_of(was, place) + [duty]
    and duty.sections == line.sections
    and duty.villages.size == line.villages.size
    and (every at, id in duty.villages { name_meaning.is_village(now, id, line.villages[at]) })
    and home_of(now, place) is some(home)
    and name_meaning.is_village(now, home, line.villages[0])
}
