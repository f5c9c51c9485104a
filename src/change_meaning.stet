// What a change means, in the editor's terms of names and dates. Only claims use this, and it
// shares no code with the chronicle, which is proved to follow it.
import ./history { Event, History, Life, ParishId }
import ./name_meaning { is_called }
import ./statements { Action, Change }
import ./villages { Cause, Move, Village }
import ./years { Date }

// Whether the action merges this parish away.
pub spec fn ends(history: History, action: Action, parish: ParishId?) -> Bool {
  action is :merge(from, to)
    and any name in from { name.key != to.key and is_called(history, parish, name) }
}

// A merger moves the villages that may still be in a parish that it ends, as one may until the last
// year of its transfer. Any other change moves those that it lists.
pub spec fn moves(history: History, action: Action, date: Date, village: Village) -> Bool {
  match action {
    :merge(_, _) => any made in 0..=village.moves.size {
      stay = village.stay_after(made)
      ends(history, action, stay.parish)
        and (stay.ended is not some(left)
          or date.last_old < left.last_old
          or (stay.is_old_side and date.first_new <= left.last_old))
    }
    :found(_, listed) | :split(_, _, listed) | :transfer(_, _, listed) => any name in listed {
      village.answers_to(name.key)
    }
  }
}

// Each village that the action lists exists, and is where the editor says that it is.
pub spec fn finds_its_villages(history: History, action: Action) -> Bool {
  match action {
    :merge(_, _) => true
    :found(_, listed) | :transfer(none, _, listed) => every name in listed {
      any village in history.villages {
        village.answers_to(name.key) and village.last_parish() is none
      }
    }
    :split(from, _, listed) | :transfer(some(from), _, listed) => every name in listed {
      any village in history.villages {
        village.answers_to(name.key) and is_called(history, village.last_parish(), from)
      }
    }
  }
}

pub spec fn leads_to(history: History, action: Action, cause: Cause, to: ParishId) -> Bool {
  match action {
    :found(name, _) => cause == :foundation and is_called(history, to, name)
    :split(_, name, _) => cause == :split and is_called(history, to, name)
    :merge(_, name) => cause == :merger and is_called(history, to, name)
    :transfer(_, name, _) => cause == :transfer and is_called(history, to, name)
  }
}

pub spec fn is_move_of(history: History, change: Change, move: Move) -> Bool {
  move.date == change.date
    and move.note == change.note
    and leads_to(history, change.action, move.cause, move.to)
}

// The event has the change's move, and ends just the parishes that the change does.
pub spec fn is_event_of(history: History, change: Change, event: Event) -> Bool {
  is_move_of(history, change, event.move()) and every id: ParishId {
    (event.cause == :merger and event.from.has(id)) == ends(history, change.action, id)
  }
}

pub spec fn took_part(was: Village, now: Village, event: Event) -> Bool {
  opaque
  if event.cause == :merger {
    now.has_followed(event.move(), event.from, was)
  } else {
    now.has_made(event.move(), was)
  }
}

// A parish that's yet to be named has no lives.
pub spec fn lives_of(history: History, parish: ParishId) -> List<Life> {
  if history.has(parish) { history.parishes[parish].lives } else { [] }
}

// A change ends the parishes that it merges away, and founds the one that it leads to unless that
// exists, on its own date. It leaves the dates of other parishes alone.
pub spec fn dates_parish(was: History, now: History, change: Change, parish: ParishId) -> Bool {
  (before, after) = (lives_of(was, parish), lives_of(now, parish))
  if ends(now, change.action, parish) { return has_ended(before, after, change.date) }

  existed = before.last() is some(life) and life.ended is none
  if is_called(now, parish, change.action.destination()) and not existed {
    after == before + [Life { founded: change.date }]
  } else {
    after == before
  }
}

// The last life now ends on this date, and nothing else is different.
pub spec fn has_ended(before: [Life], after: [Life], date: Date) -> Bool {
  before.last() is some(life)
    and after == before[..before.size - 1] + [Life { founded: life.founded, ended: date }]
}
