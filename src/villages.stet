// Follows a village from parish to parish. All that's special about a merger is in mergers.stet,
// which also explains the terms "old side", "late" and "tie".
part mergers, merger_specs

import ./history { ParishId }
import ./names { Name }
import ./years { Date, LastOldYear, Span, Year }

// A time that a village spent in one parish, or in none. It has no date at an end that lies beyond
// the known history.
pub data Stay {
  parish: ParishId?,
  began: Date? = none,
  ended: Date? = none,
  is_old_side: Bool = false,  // It ends with a transfer that isn't tied.
}

// Whether the stay may have taken in any part of the year.
pub fn Stay.covers(self, year: Int) -> Bool {
  if @began is some(date) and year < date.first_new { return false }
  if @ended is some(date) and year > date.last_old { return false }
  true
}

pub fn Stay.first_year(self) -> Year { @began?.first_new else years.earliest }

pub fn Stay.last_year(self) -> LastOldYear { @ended?.last_old else years.latest }

// Whether the village may still be in the parish once this date is past.
pub fn Stay.outlasts(self, date: Date) -> Bool {
  @ended is not some(left) or date.last_old < left.last_old
}

// The years of the period that the stay covers.
pub fn Stay.possible_years(self, period: Span) -> Span? { period.possibly_between(@began, @ended) }

// The same, without the doubtful years at its ends.
pub fn Stay.certain_years(self, period: Span) -> Span? { period.certainly_between(@began, @ended) }

pub type Cause = foundation | split | merger | transfer

pub data Move {
  line: Int = 0,  // The change's line in the history.
  date: Date,
  cause: Cause,
  to: ParishId,
  note: Text = "",
  is_late: Bool = false,  // This is a late merger, whose date has been cut off.
  is_tied: Bool = false,  // This is a transfer that a merger has tied with.
}

// The moves are in order of their dates, apart from the mergers during a transfer.
pub type Village {
  pub readonly name: Name,
  pub readonly other_names: List<Name> = [],
  pub readonly first_parish: ParishId?,
  pub readonly moves: List<Move> = [],
}
  claim every at in 1..@moves.size { are_neighbors(@moves[at - 1], @moves[at]) }

pub fn Village.new(name: Name, first_parish: ParishId?) -> Village {
  Village { name, first_parish }
}

// Whether the key is that of the village's own name, or of another of its names.
pub spec fn Village.answers_to(self, key: Text) -> Bool {
  @name.key == key or any other in @other_names { other.key == key }
}

pub spec fn Village.has_names_of(self, was: Village) -> Bool {
  @name == was.name and @other_names == was.other_names
}

pub fn Village.add_other_name(edit self, name: Name) { @other_names.push(name) }

// The latest move that a foundation, split or transfer on this date can't follow.
pub fn Village.clash(self, date: Date) -> Move? {
  @moves.last_where(move => not date.can_follow(move.date))
}

// Adds a foundation, split or transfer. Returns false if it clashes with an earlier move.
pub fn Village.add_move(edit self, move: Move) -> Bool {
  claim result == (old @moves).all(earlier => move.date.can_follow(earlier.date))
  claim @moves == if result { old @moves + [move] } else { old @moves }

  if @clash(move.date) is not none { return false }
  @moves.push(move)
  true
}

// The village is the one that it was, with this one move added.
pub spec fn Village.has_made(self, move: Move, was: Village) -> Bool {
  @has_names_of(was) and @first_parish == was.first_parish and @moves == was.moves + [move]
}

// Where the village was once it had made this many moves.
pub fn Village.parish_after(self, moves_made: Int) -> ParishId? {
  require 0 <= moves_made <= @moves.size

  if moves_made == 0 { @first_parish } else { @moves[moves_made - 1].to }
}

pub fn Village.last_parish(self) -> ParishId? {
  claim result == if @moves.last() is some(move) { some(move.to) } else { @first_parish }

  @parish_after(@moves.size)
}

pub fn Village.stay_after(self, moves_made: Int) -> Stay {
  require 0 <= moves_made <= @moves.size

  Stay {
    parish: @parish_after(moves_made),
    began: @moves.get(moves_made - 1)?.date,
    ended: @moves.get(moves_made)?.date,
    is_old_side: @moves.get(moves_made) is some(move) and move.has_old_side(),
  }
}

// The village's stays in order. Each overlaps the next in the doubtful years of the move.
pub fn Village.stays(self) -> List<Stay> {
  claim result.size == @moves.size + 1
  claim every at in 0..result.size { result[at] == @stay_after(at) }

  List.filled_by(@moves.size + 1, at => @stay_after(at))
}

pub spec fn may_be_in(stays: [Stay], parish: ParishId?, year: Int) -> Bool {
  any stay in stays { stay.parish == parish and stay.covers(year) }
}

pub proof fn every_year_has_a_stay(village: Village, year: Int) {
  claim any stay in village.stays() { stay.covers(year) }

  at = village.moves.find_where(move => year <= move.date.last_old) else village.moves.size
  prove village.stays()[at].covers(year)
}

pub proof fn a_doubtful_year_is_in_both_parishes(village: Village, at: Size, year: Int) {
  require at < village.moves.size, village.moves[at].date.is_doubtful(year)

  claim village.old_side_merges(at) or may_be_in(village.stays(), village.parish_after(at), year)
  claim village.new_side_merges(at) or may_be_in(village.stays(), village.moves[at].to, year)
}

// The stays from `first` to `last` leave out no year between their ends.
pub proof fn stays_leave_no_gap(village: Village, first: Size, last: Size, year: Int) {
  require first <= last <= village.moves.size
  require first == 0 or village.moves[first - 1].date.first_new <= year
  require last == village.moves.size or year <= village.moves[last].date.last_old
  decreases last - first

  claim any made in first..=last { village.stay_after(made).covers(year) }

  if not village.stay_after(first).covers(year) {
    stays_leave_no_gap(village, first + 1, last, year)
  }
}

// The year comes after this many moves, and isn't a doubtful year of any.
pub spec fn Village.is_certain_after(self, moves_made: Int, year: Int) -> Bool {
  0 <= moves_made <= @moves.size
    and (moves_made == 0 or @moves[moves_made - 1].date.last_old < year)
    and (moves_made == @moves.size or year < @moves[moves_made].date.first_new)
    and every move in @moves { not move.date.is_doubtful(year) }
}

// In a year that's not in doubt, the moves that have been made come before those that haven't.
proof fn made_moves_come_first(village: Village, earlier: Size, later: Size, year: Int) {
  require earlier <= later < village.moves.size
  require every move in village.moves { not move.date.is_doubtful(year) }
  decreases later

  claim if village.moves[later].date.last_old < year { village.moves[earlier].date.last_old < year }

  if earlier < later { made_moves_come_first(village, earlier, later - 1, year) }
}

pub proof fn a_certain_year_is_in_one_parish(
  village: Village,
  moves_made: Size,
  year: Int,
  parish: ParishId?,
) {
  require village.is_certain_after(moves_made, year)

  claim may_be_in(village.stays(), parish, year) == (parish == village.parish_after(moves_made))

  prove every at in 0..moves_made { village.moves[at].date.last_old < year } by {
    made_moves_come_first(village, at, moves_made - 1, year)
  }

  prove every at in moves_made..village.moves.size { year < village.moves[at].date.first_new }
}
