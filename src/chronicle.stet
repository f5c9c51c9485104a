// Builds a history from its lines, and refuses a line that contradicts the others. This file has
// what always holds of it, and how its parishes and chapels are found by name. Its parts add the
// villages, the changes, the chapels and the volumes.
part chronicle/village_names, chronicle/plans, chronicle/changes, chronicle/chapel_lines
part chronicle/shelves, chronicle/specs

import ./change_meaning { has_ended, lives_of }
import ./chapel_meaning { home_of, lines_of }
import ./history {
  Archive, ArchiveId, Chapel, Duty, Event, EventId, History, Life, Parish, ParishId, VillageId,
}
import ./name_meaning { is_called }
import ./names { Name }
import ./statements { Action, Change, ChapelLine, Listing, Mistake }
import ./villages { Cause, Move, Village }
import ./volumes { Section, Volume }
import ./years { Date, Span }

pub type Chronicle {
  pub readonly history: History,
  archive_ids: Map<Text, ArchiveId> = Map(),
  parish_ids: Map<Text, ParishId> = Map(),
  village_ids: Map<Text, VillageId> = Map(),       // By their own names and their other names.
  members: Map<ParishId, Set<VillageId>> = Map(),  // The villages that have ever been in each.
  // The changes that have been made, which only proofs can see.
  pub readonly played: ProofOnly<List<Change>> = proof_only([]),
}
  claim @history.parishes.size <= 1 << 32 and @history.villages.size <= 1 << 32  // Each has an id.
  // A name finds just the place that has it.
  claim every key, id in @parish_ids { @history.has(id) and @history.parishes[id].name.key == key }
  claim every id: ParishId, parish in @history.parishes { @parish_ids.get(parish.name.key) == id }
  claim every key, id in @village_ids {
    Int(id) < @history.villages.size and @history.villages[id].answers_to(key)
  }
  claim every id: VillageId, village in @history.villages {
    @village_ids.get(village.name.key) == id
      and every other in village.other_names { @village_ids.get(other.key) == id }
  }
  // A merger only looks at its parishes' members, so no village may be missing from them.
  claim every id: VillageId, village in @history.villages { is_enrolled(@members, id, village) }
  claim @history.has_stays_within_lives()

pub fn Chronicle.new(title: Str, period: Span) -> Chronicle {
  Chronicle { history: History { title, period } }
}

// Adds a parish that's older than any change.
pub fn Chronicle.add_ancient_parish(edit self, name: Name, village_names: [Name]) {
  @check_can_open(name, none)
  id = @open(name, none)
  for village in village_names { @add_village(village, id) }
}

// Finds a parish that has existed at any time so far.
fn Chronicle.parish_id(self, name: Name) -> ParishId? { @parish_ids.get(name.key) }

// Finds a parish that hasn't been merged away.
fn Chronicle.current_id(self, name: Name) -> ParishId? {
  id = try @parish_id(name)
  if @history.parishes[id].exists() { id } else { none }
}

// Finds the parish or chapel of this name, and adds it if it's new.
fn Chronicle.enlist(edit self, name: Name) -> ParishId {
  if not @parish_ids.has(name.key) {
    @history.parishes.push(Parish { name })
    @parish_ids[name.key] = ParishId.at(@history.parishes, @history.parishes.size - 1)
  }

  @parish_ids[name.key]
}
