// Adds villages and their other names, and finds a village by any of those.
part of chronicle

// Adds a village as it was before any change.
pub fn Chronicle.add_village(edit self, name: Name, parish: ParishId?) {
  proved require if parish is some(id) { current_life(@history, id) == Life {} }
  claim @history.parishes == old @history.parishes

  if @village_ids.has(name.key) {
    fail Mistake { message: "there's already a village called {name.text}" }
  }

  @history.villages.push(Village(name, parish))
  id = VillageId.at(@history.villages, @history.villages.size - 1)
  @village_ids[name.key] = id
  if parish is some(home) { @members.get_or_insert(home, Set()).add(id) }
}

// Other names come after all the villages, and before any line that may use them.
pub fn Chronicle.add_other_names(edit self, own_name: Name, other_names: [Name]) {
  claim succeeds == name_meaning.can_name(old @history, own_name, other_names)

  // The line names its own village and no other, and changes nothing else.
  claim @history.parishes == old @history.parishes
    and @history.villages.size == old @history.villages.size
  claim if succeeds {
    every at, was in old @history.villages {
      name_meaning.was_named(was, @history.villages[at], own_name, other_names)
    }
  }

  id = @village_by_own_name(own_name)
  for done, name in other_names {
    invariant every taken in other_names[..done] { @village_ids.get(taken.key) == id }
    invariant every at, was in old @history.villages {
      name_meaning.was_named(was, @history.villages[at], own_name, other_names[..done])
    }

    if @village_ids.get(name.key) is some(owner) {
      if owner == id { continue }
      fail Mistake {
        message: "{name.text} is already a name of the village {@history.villages[owner].name.text}",
      }
    }

    @history.villages[id].add_other_name(name)
    @village_ids[name.key] = id
  }
}

fn Chronicle.village_id(self, name: Name) -> VillageId {
  claim succeeds == any village in @history.villages { village.answers_to(name.key) }
  claim if succeeds { name_meaning.is_village(@history, result, name) }

  @village_ids.get(name.key)
    else fail Mistake { message: "no parish or village line lists a village called {name.text}" }
}

fn Chronicle.village_by_own_name(self, name: Name) -> VillageId {
  if @village_ids.get(name.key) is some(id) and @history.villages[id].name.key == name.key {
    return id
  }

  fail Mistake {
    message: "an alias line begins with a village's own name, but no parish or village line lists a village called {name.text}",
  }
}

// A list that repeats a name is malformed, but it may still have two names of one village.
fn Chronicle.check_listed_once(self, listed: [Name]) {
  var spellings = Map<VillageId, Text>()
  for name in listed {
    id = @village_id(name)
    if spellings.get(id) is some(first) {
      fail Mistake {
        message: "{@history.villages[id].name.text} is listed twice, as {first} and as {name.text}",
      }
    }

    spellings[id] = name.text
  }
}
