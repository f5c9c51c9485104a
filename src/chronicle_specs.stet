// The terms that the chronicle's helpers use in their claims.
part of chronicle

// The parish's latest life, unless that has ended.
spec fn current_life(history: History, parish: ParishId) -> Life? {
  life = try (try history.parishes.get(Int(parish))).lives.last()
  if life.ended is none { life } else { none }
}

spec fn is_founded_by(history: History, parish: ParishId, date: Date) -> Bool {
  current_life(history, parish) is some(life)
    and (life.founded is not some(founded) or founded.first_new <= date.first_new)
}

spec fn is_enrolled(
  members: Map<ParishId, Set<VillageId>>,
  id: VillageId,
  village: Village,
) -> Bool {
  every made in 0..=village.moves.size {
    if village.parish_after(made) is some(parish) {
      members.get(parish) is some(ids) and ids.has(id)
    }
  }
}

// No village left the parish later than this date.
spec fn is_settled_by(history: History, parish: ParishId, date: Date) -> Bool {
  every village in history.villages {
    every made, move in village.moves {
      if village.parish_after(made) == parish { move.date.last_old <= date.last_old }
    }
  }
}

spec fn keeps_names(was: History, now: History) -> Bool {
  was.parishes.size <= now.parishes.size
    and every at, parish in was.parishes { now.parishes[at].name == parish.name }
}

spec fn keeps_lives(was: History, now: History) -> Bool {
  every id: ParishId { lives_of(now, id) == lives_of(was, id) }
}

spec fn just_these_ended(was: History, now: History, ended: [ParishId], date: Date) -> Bool {
  every id: ParishId {
    if ended.has(id) {
      has_ended(lives_of(was, id), lives_of(now, id), date)
    } else {
      lives_of(now, id) == lives_of(was, id)
    }
  }
}

spec fn just_these_moved(was: History, now: History, moved: [VillageId], move: Move) -> Bool {
  now.villages.size == was.villages.size and every id: VillageId, village in was.villages {
    if moved.has(id) {
      now.villages[id].has_made(move, village)
    } else {
      now.villages[id] == village
    }
  }
}

spec fn are_distinct(ids: [VillageId]) -> Bool {
  every later in 0..ids.size {
    every earlier in 0..later { ids[earlier] != ids[later] }
  }
}

// Each of these villages is in one of these parishes, or in none.
spec fn come_from(history: History, moved: [VillageId], from: [ParishId]) -> Bool {
  every id: VillageId, village in history.villages {
    if moved.has(id) and village.last_parish() is some(parish) { from.has(parish) }
  }
}

spec fn fits(history: History, event: Event) -> Bool {
  are_distinct(event.villages)
    and come_from(history, event.villages, event.from)
    and is_founded_by(history, event.to, event.date)
}
