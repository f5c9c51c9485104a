// Works out what a change would do, and refuses one that couldn't have happened. Nothing here edits
// the chronicle.
part of chronicle

// What a change would do: the parishes that it takes villages from, and those villages.
data Plan { cause: Cause, from: List<ParishId>, villages: Set<VillageId> }

// Looks up the places in a change.
fn Chronicle.plan(self, action: Action, date: Date) -> Plan {
  claim if succeeds { change_meaning.finds_its_villages(@history, action) }
  claim if succeeds and @current_id(action.destination()) is some(to) {
    is_founded_by(@history, to, date)
  }

  claim if succeeds {
    every id: VillageId, village in @history.villages {
      result.villages.has(id) == change_meaning.moves(@history, action, date, village)
    }
  }

  claim if succeeds {
    every id: ParishId {
      (result.cause == :merger and result.from.has(id)) == change_meaning.ends(@history, action, id)
    }
  }

  match action {
    :found(name, listed) => {
      moved = @villages_in(none, listed)
      @check_can_open(name, date)
      Plan { cause: :foundation, from: [], villages: moved }
    }
    :split(old_name, new_name, listed) => {
      from = @existing(old_name, date)
      @check_can_open(new_name, date)
      Plan { cause: :split, from: [from], villages: @villages_in(from, listed) }
    }
    :merge(old_names, new_name) => @plan_merger(old_names, new_name, date)
    :transfer(old_name, new_name, listed) => {
      home = old_name.map(name => @existing(name, date))
      if home == @existing(new_name, date) {
        fail Mistake { message: "a transfer needs two different parishes" }
      }

      from: List<ParishId> = if home is some(id) { [id] } else { [] }
      Plan { cause: :transfer, from, villages: @villages_in(home, listed) }
    }
  }
}

fn Chronicle.plan_merger(self, old_names: [Name], new_name: Name, date: Date) -> Plan {
  claim if succeeds { result.cause == :merger }
  claim if succeeds and @current_id(new_name) is some(to) { is_founded_by(@history, to, date) }
  claim if succeeds {
    every id: ParishId {
      result.from.has(id)
        == any name in old_names { name.key != new_name.key and is_called(@history, id, name) }
    }
  }

  claim if succeeds {
    every id: VillageId, village in @history.villages {
      result.villages.has(id) == village.is_cut_short(result.from, date)
    }
  }

  merged = old_names.map(name => @existing(name, date))
  to: ParishId? = if @parish_id(new_name) is none { none } else { @existing(new_name, date) }
  from = merged.filter(id => id != to)
  if from.is_empty() {
    fail Mistake { message: "{new_name.text} can't merge with itself" }
  }

  Plan { cause: :merger, from, villages: @villages_still_in(from, date) }
}

// The villages that are in these parishes, or may not have left them by this date.
fn Chronicle.villages_still_in(self, ended: [ParishId], date: Date) -> Set<VillageId> {
  claim every id: VillageId, village in @history.villages {
    result.has(id) == village.is_cut_short(ended, date)
  }

  var found = Set<VillageId>()
  for at, parish in ended {
    invariant every done in ended[..at] {
      if @members.get(done) is some(ids) {
        every id in ids { found.has(id) }
      }
    }

    if @members.get(parish) is some(ids) { found.add_all(ids) }
  }

  prove every id: VillageId, village in @history.villages {
    if village.is_cut_short(ended, date) { found.has(id) }
  }

  found.retain(id => @history.villages[id].is_cut_short(ended, date))
  found
}

// Finds villages that the editor says are in this parish, or in none.
fn Chronicle.villages_in(self, parish: ParishId?, listed: [Name]) -> Set<VillageId> {
  claim if succeeds {
    every id: VillageId, village in @history.villages {
      result.has(id) == any name in listed { village.answers_to(name.key) }
    }
  }

  claim if succeeds {
    every name in listed {
      any village in @history.villages {
        village.answers_to(name.key) and village.last_parish() == parish
      }
    }
  }

  var found = Set<VillageId>()
  for name in listed {
    id = @village_id(name)
    actual = @history.villages[id].last_parish()
    if actual != parish {
      advice = if parish is none {
        "so it has to leave by a split or a transfer"
      } else {
        "not in {@history.parish_name(parish)}"
      }

      fail Mistake { message: "{name.text} is in {@history.parish_name(actual)} by then, {advice}" }
    }

    found.add(id)
  }

  @check_listed_once(listed)
  found
}

// Finds a parish that exists on this date.
fn Chronicle.existing(self, name: Name, date: Date) -> ParishId {
  claim if succeeds {
    @current_id(name) == result and is_founded_by(@history, result, date)
  }

  id = @parish_id(name)
    else fail Mistake { message: "no parish called {name.text} has been founded by then" }

  parish = @history.parishes[id]
  if not parish.exists() {
    merger = @history.events[parish.events[parish.events.size - 1]]
    fail Mistake { message: "{name.text} has been merged away by then, on line {merger.line}" }
  }

  if parish.lives[parish.lives.size - 1].founded is some(founded) and not date.can_follow(founded) {
    foundation = @history.events.first_where(event => event.to == id and event.date == founded)
    fail dates_clash(foundation?.move() else panic("an event founded the parish"))
  }

  id
}

fn Chronicle.check_can_open(self, name: Name, founded: Date?) {
  id = @parish_id(name) else return
  if @history.parishes[id].exists() {
    fail Mistake { message: "there's already a parish called {name.text}" }
  }

  if founded is some(date) { @check_follows_all(id, :foundation, date) }
}

fn Chronicle.check_can_move(self, id: VillageId, cause: Cause, from: [ParishId], date: Date) {
  village = @history.villages[id]
  clash = if cause is :merger { village.merger_clash(from, date) } else { village.clash(date) }
  if clash is some(move) { fail dates_clash(move) }
}

// A parish can only be ended or restored after all its other changes, or ended inside a transfer.
fn Chronicle.check_follows_all(self, id: ParishId, cause: Cause, date: Date) {
  for event_id in @history.parishes[id].events {
    earlier = @history.events[event_id].move()
    if not villages.can_follow(cause, date, earlier) { fail dates_clash(earlier) }
  }
}

// Changes are played in order of their first years, so one that can't follow another ends first.
fn dates_clash(earlier: Move) -> Mistake {
  Mistake {
    message: "this has to follow the change on line {earlier.line}, which may be as late as {earlier.date.last_old}, so narrow that date or widen this one",
  }
}
