// A village's stays as the lists and timelines show them. They differ from the stays themselves
// only if a merger may have come during one of its transfers: the two sides may then meet in one
// parish, and a move's own date may not say when the village came or went.
import ./history { ParishId }
import ./villages { Stay, Village, may_be_in }
import ./years { Date, Span, Year, all_years }

// It begins with the stay that follows this many moves. The village can't have been anywhere else
// in the certain years.
pub data Spell { stay: Stay, moves_made: Size, certain: List<Span> = [] }

pub spec fn shows(spells: [Spell], parish: ParishId?, year: Int) -> Bool {
  any spell in spells { spell.stay.parish == parish and spell.stay.covers(year) }
}

pub fn of(village: Village) -> List<Spell> {
  // The spells put the village in just the parishes and years that its tables do.
  claim every parish: ParishId?, year: Year {
    shows(result, parish, year) == may_be_in(village.stays(), parish, year)
  }

  claim village.has_merger_during_transfer() or result.map(spell => spell.stay) == village.stays()

  if not village.has_merger_during_transfer() {
    return List.filled_by(village.moves.size + 1, made => plain(village, made))
  }

  wide = List.filled_by(village.moves.size + 1, made => widened(village, made))
  whole = joined(wide.sorted_by(spell => listing_order(village, spell)))
  whole.map(spell => with_certain_years(spell, years_alone(spell, whole)))
}

// Spells are listed by their first years, and otherwise in the order of the moves. But a merger on
// the old side stands before its transfer there, though a late one that begins in the same year is
// the later change. So its spell goes last. Where both sides meet in one parish, the page then says
// that the village joined by the transfer, since `joined` keeps the first spell's move.
fn listing_order(village: Village, spell: Spell) -> (Year, Bool) {
  began_with_late_merger = village.moves.get(spell.moves_made - 1) is some(move) and move.is_late
  (spell.stay.first_year(), began_with_late_merger)
}

fn plain(village: Village, moves_made: Size) -> Spell {
  stay = village.stay_after(moves_made)
  certain: List<Span> = if stay.certain_years(all_years) is some(run) { [run] } else { [] }
  Spell { stay, moves_made, certain }
}

// Within the stay's years, the village may have come as late as any earlier move, and gone as soon
// as any later one.
fn widened(village: Village, moves_made: Size) -> Spell {
  require moves_made <= village.moves.size
  claim are_alike(result.stay, village.stay_after(moves_made))

  var stay = village.stay_after(moves_made)
  for move in village.moves[..moves_made] {
    began = stay.began else break
    stay.began = Date {
      ..began,
      last_old: min(max(began.last_old, move.date.last_old), stay.last_year()),
    }
  }

  for move in village.moves[moves_made..] {
    ended = stay.ended else break
    stay.ended = Date {
      ..ended,
      first_new: max(min(ended.first_new, move.date.first_new), stay.first_year()),
    }
  }

  Spell { stay, moves_made }
}

// Makes one spell of those that overlap in one parish. They have to be in order of their first
// years.
fn joined(spells: [Spell]) -> List<Spell> {
  claim show_the_same(result, spells)

  var done = List<Spell>()
  for count, spell in spells {
    invariant show_the_same(done, spells[..count])

    if done.find_where(earlier => runs_into(earlier.stay, spell.stay)) is some(at) {
      done[at].stay = together(done[at].stay, spell.stay)
    } else {
      done.push(spell)
    }
  }

  done
}

fn runs_into(earlier: Stay, later: Stay) -> Bool {
  earlier.parish == later.parish and earlier.covers(later.first_year())
}

fn together(earlier: Stay, later: Stay) -> Stay {
  claim result.parish == earlier.parish
  claim if runs_into(earlier, later) {
    every year: Year {
      result.covers(year) == (earlier.covers(year) or later.covers(year))
    }
  }

  Stay {
    parish: earlier.parish,
    began: either(earlier.began, later.began),
    ended: either(earlier.ended, later.ended),
  }
}

// A date that takes in both, unless one lies beyond the known history.
fn either(one: Date?, other: Date?) -> Date? {
  (a, b) = (try one, try other)
  Date { first_new: min(a.first_new, b.first_new), last_old: max(a.last_old, b.last_old) }
}

// The spell's years that none of the village's other spells has.
fn years_alone(spell: Spell, spells: [Spell]) -> List<Span> {
  possible = spell.stay.possible_years(all_years) else return []
  var runs: List<Span> = [possible]
  for other in spells {
    if other.moves_made != spell.moves_made
        and other.stay.possible_years(possible) is some(shared) {
      runs = runs.flat_map(run => run.without(shared))
    }
  }

  runs
}

// The village had come by its first certain year, and didn't go until after its last.
fn with_certain_years(spell: Spell, take certain: List<Span>) -> Spell {
  claim are_alike(result.stay, spell.stay)

  var stay = spell.stay
  if stay.began is some(began) and certain.first() is some(run) {
    stay.began = Date { ..began, last_old: run.first - 1 }
  }

  if stay.ended is some(ended) and certain.last() is some(run) {
    stay.ended = Date { ..ended, first_new: run.last + 1 }
  }

  Spell { stay, moves_made: spell.moves_made, certain }
}

// The stays have one parish, and the same years.
spec fn are_alike(one: Stay, other: Stay) -> Bool {
  one.parish == other.parish
    and one.began?.first_new == other.began?.first_new
    and one.ended?.last_old == other.ended?.last_old
}

spec fn show_the_same(one: [Spell], other: [Spell]) -> Bool {
  every parish: ParishId?, year: Year { shows(one, parish, year) == shows(other, parish, year) }
}
