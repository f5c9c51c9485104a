// The terms that the chronicle's helpers use in their claims.
part of chronicle

// The parish's latest life, unless that has ended.
spec fn current_life(history: History, parish: ParishId) -> Life? {
  life = try (try history.parishes.get(Int(parish))).lives.last()
  if life.ended is none { life } else { none }
}

spec fn is_founded_by(history: History, parish: ParishId, date: Date) -> Bool {
  current_life(history, parish) is some(life)
    and (life.founded is not some(founded) or founded.first_new <= date.first_new)
}

spec fn is_enrolled(
  members: Map<ParishId, Set<VillageId>>,
  id: VillageId,
  village: Village,
) -> Bool {
  every made in 0..=village.moves.size {
    if village.stay_after(made).parish is some(parish) {
      members.get(parish) is some(ids) and ids.has(id)
    }
  }
}

// No village is in these parishes later than this date.
spec fn are_vacated(all: [Village], ended: [ParishId], date: Date) -> Bool {
  every village in all { not village.is_cut_short(ended, date) }
}

spec fn keeps_names(was: History, now: History) -> Bool {
  was.parishes.size <= now.parishes.size
    and every at, parish in was.parishes { now.parishes[at].name == parish.name }
}

spec fn keeps_lives(was: History, now: History) -> Bool {
  every id: ParishId { lives_of(now, id) == lives_of(was, id) }
}

spec fn just_these_ended(was: History, now: History, ended: [ParishId], date: Date) -> Bool {
  every id: ParishId {
    if ended.has(id) {
      has_ended(lives_of(was, id), lives_of(now, id), date)
    } else {
      lives_of(now, id) == lives_of(was, id)
    }
  }
}

spec fn just_these_moved(was: History, now: History, moved: [VillageId], event: Event) -> Bool {
  now.villages.size == was.villages.size and every id: VillageId, village in was.villages {
    if moved.has(id) {
      change_meaning.took_part(village, now.villages[id], event)
    } else {
      now.villages[id] == village
    }
  }
}

spec fn are_distinct(ids: [VillageId]) -> Bool {
  every later in 0..ids.size {
    every earlier in 0..later { ids[earlier] != ids[later] }
  }
}

spec fn fits(history: History, event: Event) -> Bool {
  are_distinct(event.villages) and is_founded_by(history, event.to, event.date)
}

// After an event, each of a village's stays is one that the event began, or no more than an old
// one.
proof fn stays_only_shrink(was: Village, now: Village, event: Event) {
  require change_meaning.took_part(was, now, event)

  claim now.has_names_of(was)
  claim every at in 0..=now.moves.size {
    stay = now.stay_after(at)
    (stay.parish == event.to and stay.began?.first_new == event.date.first_new)
      or any made in 0..=was.moves.size {
        whole = was.stay_after(made)
        stay.parish == whole.parish
          and stay.began == whole.began
          and (whole.ended is not some(left) or not stay.outlasts(left))
      }
  } by {
    prove if event.cause != :merger and at <= was.moves.size {
      now.stay_after(at).parish == was.stay_after(at).parish
    }
  }
}

proof fn merger_vacates(was: Village, now: Village, event: Event) {
  require event.cause == :merger, not event.from.has(event.to)

  claim if change_meaning.took_part(was, now, event) {
    not now.is_cut_short(event.from, event.date)
  }
}
