// Makes the changes: foundations, splits, mergers and transfers.
part of chronicle

// Changes have to come in order of their dates.
pub fn Chronicle.apply(edit self, line: Int, change: Change) {
  // A change that's refused leaves no trace, so it can be tried again later.
  claim if fails { identical(self, old self) }

  claim if succeeds { @played == old @played + [change] }

  // A change is refused if a village isn't where it says.
  claim if succeeds {
    change_meaning.finds_its_villages(old @history, change.action)
  }

  // A change moves just its own villages, on its date and to its parish.
  claim @history.villages.size == old @history.villages.size
  claim if succeeds {
    @history.events.last() is some(event)
      and change_meaning.is_event_of(@history, change, event)
      and every at, was in old @history.villages {
        now = @history.villages[at]
        if change_meaning.moves(old @history, change.action, change.date, was) {
          change_meaning.took_part(was, now, event)
        } else {
          now == was
        }
      }
  }

  // A merger leaves no village behind, on either side of a transfer.
  claim if succeeds and change.action is :merge(_, _) {
    every village in @history.villages {
      not change_meaning.moves(@history, change.action, change.date, village)
    }
  }

  // A change founds and ends just its own parishes, on its date.
  claim if succeeds {
    every id: ParishId {
      change_meaning.dates_parish(old @history, @history, change, id)
    }
  }

  Change { date, action, note } = change
  Plan { cause, from, villages: moved } = @plan(action, date)
  for village in moved { @check_can_move(village, cause, from, date) }
  if cause is :merger {
    for parish in from { @check_follows_all(parish, cause, date) }
  }

  to = @current_id(action.destination()) else @open(action.destination(), date)
  prove is_called(@history, to, action.destination()) and keeps_names(old @history, @history)
  prove change_meaning.leads_to(@history, action, cause, to)
  event = Event { line, date, cause, from, to, villages: moved.keys(), note }
  prove every id: VillageId, village in @history.villages {
    event.villages.has(id) == change_meaning.moves(old @history, action, date, village)
  }

  prove not change_meaning.ends(old @history, action, to)
  @carry_out(event)
  @played = proof_only(@played + [change])
  prove change_meaning.is_move_of(@history, change, event.move())
}

fn Chronicle.carry_out(edit self, event: Event) {
  proved require fits(@history, event)
  proved require if event.cause == :merger {
    not event.from.has(event.to) and every id: VillageId, village in @history.villages {
      if village.is_cut_short(event.from, event.date) { event.villages.has(id) }
    }
  }

  claim keeps_names(old @history, @history)
  claim @history.events.last() == event
  claim just_these_moved(old @history, @history, event.villages, event)
  claim if event.cause == :merger {
    just_these_ended(old @history, @history, event.from, event.date)
      and are_vacated(@history.villages, event.from, event.date)
  } else {
    keeps_lives(old @history, @history)
  }

  @record(event)
  if event.cause is :merger {
    spec moved = @history.villages
    prove every id: VillageId, village in @history.villages {
      not village.is_cut_short(event.from, event.date)
    } by {
      merger_vacates((old @history.villages)[Int(id)], village, event)
    }

    for at, parish in event.from {
      invariant @history.villages == moved and keeps_names(old @history, @history)
      invariant just_these_ended(old @history, @history, event.from[..at], event.date)

      @close(parish, event.date)
    }
  }
}

fn Chronicle.record(edit self, event: Event) {
  proved require fits(@history, event)
  claim keeps_names(old @history, @history)
  claim @history.events.last() == event
  claim just_these_moved(old @history, @history, event.villages, event)
  claim keeps_lives(old @history, @history)

  @log(event)
  for village in event.villages { @move_village(village, event) }
}

// Adds the event to the history of each parish that it names.
fn Chronicle.log(edit self, event: Event) {
  claim keeps_names(old @history, @history) and @history.villages == old @history.villages
  claim keeps_lives(old @history, @history)
  claim @history.events.last() == event
  claim current_life(@history, event.to) == current_life(old @history, event.to)

  @history.events.push(event)
  id = EventId.at(@history.events, @history.events.size - 1)
  for parish in event.from + [event.to] { @history.parishes[parish].events.push(id) }
}

fn Chronicle.move_village(edit self, id: VillageId, event: Event) {
  require Int(id) < @history.villages.size
  proved require is_founded_by(@history, event.to, event.date)
  claim @history.events == old @history.events
  claim @history.parishes == old @history.parishes
    and @history.villages.size == old @history.villages.size
  claim every other: VillageId, was in old @history.villages {
    if other == id {
      change_meaning.took_part(was, @history.villages[other], event)
    } else {
      @history.villages[other] == was
    }
  }

  spec before = @history.villages[id]
  edit village = @history.villages[id]
  if event.cause is :merger {
    village.follow_merger(event.move(), event.from)
  } else if not village.add_move(event.move()) {
    panic("the move's date was checked")
  }

  prove change_meaning.took_part(before, @history.villages[id], event)
  proof stays_only_shrink(before, @history.villages[id], event)
  @members.get_or_insert(event.to, Set()).add(id)
}

// Founds a parish, or restores one that was merged away.
fn Chronicle.open(edit self, name: Name, founded: Date?) -> ParishId {
  proved require @current_id(name) is none
  claim is_called(@history, result, name) and keeps_names(old @history, @history)
  claim @history.villages == old @history.villages
  claim current_life(@history, result) == Life { founded }
  claim every id: ParishId {
    before = lives_of(old @history, id)
    lives_of(@history, id) == if id == result { before + [Life { founded }] } else { before }
  }

  id = @enlist(name)
  @history.parishes[id].lives.push(Life { founded })
  id
}

fn Chronicle.close(edit self, id: ParishId, date: Date) {
  proved require are_vacated(@history.villages, [id], date)
  claim @history.events == old @history.events
  claim keeps_names(old @history, @history) and @history.villages == old @history.villages
  claim just_these_ended(old @history, @history, [id], date)

  edit lives = @history.parishes[id].lives
  lives[lives.size - 1].ended = date
}
