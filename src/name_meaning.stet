// What a name and an alias line mean. Only claims use this, and it shares no code with the
// chronicle, which is proved to follow it.
import ./history { History, ParishId, VillageId }
import ./names { Name }
import ./villages { Village }

pub spec fn is_village(history: History, id: VillageId, name: Name) -> Bool {
  history.villages.get(Int(id)) is some(village) and village.answers_to(name.key)
}

pub spec fn is_called(history: History, parish: ParishId?, name: Name) -> Bool {
  parish is some(id) and history.has(id) and history.parishes[id].name.key == name.key
}

// An alias line can be accepted if it begins with a village's own name, and no other village has
// any of its names.
pub spec fn can_name(history: History, own_name: Name, other_names: [Name]) -> Bool {
  (any village in history.villages { village.name.key == own_name.key })
    and every village in history.villages {
      village.name.key == own_name.key
        or every name in other_names { not village.answers_to(name.key) }
    }
}

// The village has gained these names if the line is its own, and is otherwise as it was.
pub spec fn was_named(was: Village, now: Village, own_name: Name, other_names: [Name]) -> Bool {
  if was.name.key != own_name.key { return now == was }
  now.name == was.name
    and now.first_parish == was.first_parish
    and now.moves == was.moves
    and every key: Text {
      now.answers_to(key) == (was.answers_to(key) or any name in other_names { name.key == key })
    }
}
