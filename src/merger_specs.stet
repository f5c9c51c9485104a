// The terms that claims about mergers use, and what's proved from them.
part of villages

// The code has its own test for a tie, so that one slip can't change both.
spec fn Stay.ties_with(self, date: Date) -> Bool { @ended == date }

// The two parts of a stay that a merger cuts short. After a tie there's no second part.
spec fn Stay.before(self, merger: Move) -> Stay {
  Stay { parish: @parish, began: @began, ended: merger.during(self).date }
}

spec fn Stay.after(self, merger: Move) -> Stay {
  Stay { ..self, parish: merger.to, began: merger.during(self).date }
}

// The piece is a stay that the merger leaves alone, or a part of one that it cuts short.
spec fn Village.leaves(self, piece: Stay, merger: Move, ended: [ParishId]) -> Bool {
  any made in 0..=@moves.size {
    stay = @stay_after(made)
    if stay.is_cut_short(ended, merger.date) {
      piece == stay.before(merger)
        or (not stay.ties_with(merger.date) and piece == stay.after(merger))
    } else {
      piece == stay
    }
  }
}

spec fn Village.had_from(self, first: Int, stay: Stay) -> Bool {
  any made in 0..=@moves.size { first <= made and @stay_after(made) == stay }
}

// From this many moves on, the village has the stay, or its parts if it's cut short.
spec fn Village.keeps(self, first: Int, stay: Stay, merger: Move, ended: [ParishId]) -> Bool {
  if stay.is_cut_short(ended, merger.date) {
    @had_from(first, stay.before(merger))
      and (stay.ties_with(merger.date) or @had_from(first, stay.after(merger)))
  } else {
    @had_from(first, stay)
  }
}

// The village is the one that it was, with this move added wherever it cuts a stay in two.
pub spec fn Village.has_followed(self, merger: Move, ended: [ParishId], was: Village) -> Bool {
  is_last_cut = was.stay_after(was.moves.size).is_cut_short(ended, merger.date)
  @has_names_of(was)
    and @first_parish == was.first_parish
    and (every made in 0..=was.moves.size { @keeps(0, was.stay_after(made), merger, ended) })
    and (every made in 0..=@moves.size { was.leaves(@stay_after(made), merger, ended) })
    and @last_parish() == (if is_last_cut { some(merger.to) } else { was.last_parish() })
    and apart_from(merger, @moves) == apart_from(merger, was.moves)
    and @moves.size == was.moves.size + was.cuts_from(0, ended, merger.date)
}

// The move is the merger's, though its date may have been cut off.
spec fn Move.comes_from(self, merger: Move) -> Bool {
  self == Move { ..merger, date: @date, is_late: @is_late }
    and @date.first_new == merger.date.first_new
    and @date.last_old <= merger.date.last_old
}

// The other moves, without the one thing that the merger may change in them.
spec fn apart_from(merger: Move, moves: [Move]) -> [Move] {
  moves.filter(move => not move.comes_from(merger)).map(move => Move { ..move, is_tied: false })
}

spec fn Village.cuts_from(self, first: Int, ended: [ParishId], date: Date) -> Int {
  decreases @moves.size + 1 - first

  if not 0 <= first <= @moves.size { return 0 }
  stay = @stay_after(first)
  @cuts_from(first + 1, ended, date)
    + if stay.is_cut_short(ended, date) and not stay.ties_with(date) { 1 } else { 0 }
}

// The move at `at` is a transfer, and a merger ends its old parish after its first year.
pub spec fn Village.old_side_merges(self, at: Int) -> Bool {
  @moves.get(at) is some(transfer)
    and transfer.cause is :transfer
    and @moves.get(at - 1) is some(merger)
    and merger.cause is :merger
    and transfer.date.first_new < merger.date.first_new
    and merger.date.last_old <= transfer.date.last_old
}

// The move at `at` is a transfer, and a merger ends its new parish inside its years.
pub spec fn Village.new_side_merges(self, at: Int) -> Bool {
  @moves.get(at) is some(transfer)
    and transfer.cause is :transfer
    and @moves.get(at + 1) is some(merger)
    and merger.cause is :merger
    and transfer.date.first_new < merger.date.first_new
    and merger.date.last_old < transfer.date.last_old
}

// Whether the year may lie after the merger, and before the village left the parish that it ends.
spec fn Stay.may_have_merged(self, merger: Move, ended: [ParishId], year: Int) -> Bool {
  @parish is some(id)
    and ended.has(id)
    and (if @is_old_side { not @ties_with(merger.date) } else { @outlasts(merger.date) })
    and merger.date.first_new <= year <= @last_year()
}

// A merger's parish gains just the years that the village may have spent there.
pub proof fn a_merger_adds_just_its_years(
  was: Village,
  now: Village,
  merger: Move,
  ended: [ParishId],
  year: Year,
) {
  require now.has_followed(merger, ended, was), not ended.has(merger.to)

  claim may_be_in(now.stays(), merger.to, year)
    == (may_be_in(was.stays(), merger.to, year)
      or any stay in was.stays() { stay.may_have_merged(merger, ended, year) })

  prove every made in 0..=was.moves.size {
    stay = was.stay_after(made)
    stay.may_have_merged(merger, ended, year)
      == (stay.is_cut_short(ended, merger.date)
        and not stay.ties_with(merger.date)
        and stay.after(merger).covers(year))
  }

  prove every made in 0..=was.moves.size {
    stay = was.stay_after(made)
    if stay.may_have_merged(merger, ended, year)
        or (stay.parish == merger.to and stay.covers(year)) {
      may_be_in(now.stays(), merger.to, year)
    }
  }
}

// Until a merger is past, no other parish gains or loses a year.
pub proof fn a_merger_spares_earlier_years(
  was: Village,
  now: Village,
  merger: Move,
  ended: [ParishId],
  parish: ParishId?,
  year: Year,
) {
  require now.has_followed(merger, ended, was), parish != merger.to, year <= merger.date.last_old

  claim may_be_in(now.stays(), parish, year) == may_be_in(was.stays(), parish, year)

  prove every made in 0..=was.moves.size {
    stay = was.stay_after(made)
    stay.before(merger).covers(year) == stay.covers(year)
      or not stay.is_cut_short(ended, merger.date)
  }

  prove every made in 0..=was.moves.size {
    stay = was.stay_after(made)
    if stay.covers(year) { may_be_in(now.stays(), stay.parish, year) }
  }
}
