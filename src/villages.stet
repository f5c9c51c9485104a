// Follows a village from parish to parish.
import ./history { ParishId }
import ./names { Name }
import ./years { Date, LastOldYear, Span, Year }

// A time that a village spent in one parish, or in none. It has no date at an end that lies beyond
// the known history.
pub data Stay {
  parish: ParishId?,
  began: Date? = none,
  ended: Date? = none,
  is_old_side: Bool = false,  // It ends with a transfer, which a merger may have come before.
}

// A stay that covers just these years.
pub fn Stay.throughout(place: ParishId, span: Span) -> Stay {
  claim result.parish == place and every year: Int { result.covers(year) == span.has(year) }

  Stay {
    parish: place,
    began: Date { first_new: span.first, last_old: span.first - 1 },
    ended: Date { first_new: span.last, last_old: span.last },
  }
}

// Whether the stay may have taken in any part of the year.
pub fn Stay.covers(self, year: Int) -> Bool {
  if @began is some(date) and year < date.first_new { return false }
  if @ended is some(date) and year > date.last_old { return false }
  true
}

pub fn Stay.first_year(self) -> Year { @began?.first_new else years.earliest }

pub fn Stay.last_year(self) -> LastOldYear { @ended?.last_old else years.latest }

// Whether the village may still be in the parish once this date is past.
pub fn Stay.outlasts(self, date: Date) -> Bool {
  @ended is not some(left) or date.last_old < left.last_old
}

// The years of the period that the stay covers.
pub fn Stay.possible_years(self, period: Span) -> Span? {
  period.clipped(@first_year(), @last_year())
}

// The same, without the doubtful years at its ends.
pub fn Stay.certain_years(self, period: Span) -> Span? {
  first = if @began is some(date) { date.last_old + 1 } else { period.first }
  last = if @ended is some(date) { date.first_new - 1 } else { period.last }
  period.clipped(first, last)
}

// The last year, up to `limit`, for which `covers` goes on giving the answer that it gives for
// `from`.
pub fn Stay.steady_until(self, from: Year, limit: Year) -> Year {
  require from <= limit
  claim from <= result <= limit
  claim every year in from..=result { @covers(year) == @covers(from) }

  if @began is some(date) and from < date.first_new { return min(date.first_new - 1, limit) }
  if @ended is some(date) and from <= date.last_old { return min(date.last_old, limit) }
  limit
}

pub type Cause = foundation | split | merger | transfer

pub data Move {
  line: Int = 0,  // The change's line in the history.
  date: Date,
  cause: Cause,
  to: ParishId,
  note: Text = "",
  // A merger on the old side of a transfer, whose date has lost its years after the transfer's.
  is_narrowed: Bool = false,
  // A transfer that came before the end of its old parish, since that has just the same date. No
  // other merger can reach its old side, even if the parish is restored.
  is_settled: Bool = false,
}

// Only a merger may lie inside another change's years, and only inside a transfer's.
fn lies_inside(cause: Cause, date: Date, outer: Move) -> Bool {
  cause is :merger and outer.cause is :transfer and date.is_inside(outer.date)
}

// Whether a change of this cause and date can be made after an earlier one.
pub fn can_follow(cause: Cause, date: Date, earlier: Move) -> Bool {
  date.can_follow(earlier.date) or lies_inside(cause, date, earlier)
}

// The moves are in order of their dates, apart from the mergers during a transfer. Those of its old
// side stand before it, and end no later than it does. Those of its new side stand after it. So in
// a doubtful year, one stay before the transfer says where the village would be if it hadn't moved,
// and one after it says where if it had.
pub type Village {
  pub readonly name: Name,
  pub readonly other_names: List<Name> = [],
  pub readonly first_parish: ParishId?,
  pub readonly moves: List<Move> = [],
}
  claim every at in 1..@moves.size { are_neighbors(@moves[at - 1], @moves[at]) }

fn are_neighbors(earlier: Move, later: Move) -> Bool {
  can_follow(later.cause, later.date, earlier) or lies_within(earlier, later)
}

// Unlike a merger inside a transfer, this one may share the transfer's first year or its last.
fn lies_within(merger: Move, transfer: Move) -> Bool {
  merger.cause is :merger
    and transfer.cause is :transfer
    and transfer.date.first_new <= merger.date.first_new
    and merger.date.last_old <= transfer.date.last_old
}

pub fn Village.new(name: Name, first_parish: ParishId?) -> Village {
  Village { name, first_parish }
}

// Whether the key is that of the village's own name, or of another of its names.
pub spec fn Village.answers_to(self, key: Text) -> Bool {
  @name.key == key or any other in @other_names { other.key == key }
}

pub spec fn Village.has_names_of(self, was: Village) -> Bool {
  @name == was.name and @other_names == was.other_names
}

pub fn Village.add_other_name(edit self, name: Name) { @other_names.push(name) }

pub fn Village.has_merger_inside(self) -> Bool {
  any at in 1..@moves.size {
    @moves[at - 1].is_narrowed or not @moves[at].date.can_follow(@moves[at - 1].date)
  }
}

// The latest move that a new one would have to follow, and can't. A merger needn't follow those on
// the other side of a transfer.
pub fn Village.clash(self, cause: Cause, date: Date) -> Move? {
  earlier = if cause is :merger { @moves.last_items(1) } else { @moves[..] }
  earlier.last_where(move => not can_follow(cause, date, move))
}

// Returns false if the move clashes with an earlier one.
pub fn Village.add_move(edit self, move: Move) -> Bool {
  claim if move.cause != :merger {
    result == (old @moves).all(earlier => move.date.can_follow(earlier.date))
  }

  claim @moves == if result { old @moves + [move] } else { old @moves }

  if @clash(move.cause, move.date) is not none { return false }
  @moves.push(move)
  true
}

// Whether a merger that ends these parishes on this date may end the stay.
pub fn Stay.is_cut_short(self, ended: [ParishId], date: Date) -> Bool {
  @parish is some(id)
    and ended.has(id)
    and (@outlasts(date) or (@is_old_side and date.first_new <= @last_year()))
}

pub fn Village.is_cut_short(self, ended: [ParishId], date: Date) -> Bool {
  any made in 0..=@moves.size { @stay_after(made).is_cut_short(ended, date) }
}

// The merger as it may have come during the stay.
fn Move.during(self, stay: Stay) -> Move {
  if not @date.first_new <= stay.last_year() < @date.last_old { return self }
  Move { ..self, date: Date { ..@date, last_old: stay.last_year() }, is_narrowed: true }
}

// The two parts of a stay that a merger cuts short. If the stay ends on just the merger's date, the
// village had gone first, and there's no second part.
spec fn Stay.before(self, merger: Move) -> Stay {
  Stay { parish: @parish, began: @began, ended: merger.during(self).date }
}

spec fn Stay.after(self, merger: Move) -> Stay {
  Stay { ..self, parish: merger.to, began: merger.during(self).date }
}

// The piece is a stay that the merger leaves alone, or a part of one that it cuts short.
spec fn Village.leaves(self, piece: Stay, merger: Move, ended: [ParishId]) -> Bool {
  any made in 0..=@moves.size {
    stay = @stay_after(made)
    if stay.is_cut_short(ended, merger.date) {
      piece == stay.before(merger) or (stay.ended != merger.date and piece == stay.after(merger))
    } else {
      piece == stay
    }
  }
}

// From this many moves on, the village has the stay, or its parts if it's cut short.
spec fn Village.keeps(self, first: Int, stay: Stay, merger: Move, ended: [ParishId]) -> Bool {
  if stay.is_cut_short(ended, merger.date) {
    @had_from(first, stay.before(merger))
      and (stay.ended == merger.date or @had_from(first, stay.after(merger)))
  } else {
    @had_from(first, stay)
  }
}

// The village is the one that it was, with this move added wherever it cuts a stay in two.
pub spec fn Village.has_followed(self, merger: Move, ended: [ParishId], was: Village) -> Bool {
  is_last_cut = was.stay_after(was.moves.size).is_cut_short(ended, merger.date)
  @has_names_of(was)
    and @first_parish == was.first_parish
    and (every made in 0..=was.moves.size { @keeps(0, was.stay_after(made), merger, ended) })
    and (every made in 0..=@moves.size { was.leaves(@stay_after(made), merger, ended) })
    and @last_parish() == (if is_last_cut { some(merger.to) } else { was.last_parish() })
    and apart_from(merger, @moves) == apart_from(merger, was.moves)
    and @moves.size == was.moves.size + was.cuts_from(0, ended, merger.date)
}

// The move is the merger's, though it may have been narrowed.
spec fn Move.comes_from(self, merger: Move) -> Bool {
  self == Move { ..merger, date: @date, is_narrowed: @is_narrowed }
    and @date.first_new == merger.date.first_new
    and @date.last_old <= merger.date.last_old
}

// The other moves, without the one thing that the merger may change in them.
spec fn apart_from(merger: Move, moves: [Move]) -> [Move] {
  moves.filter(move => not move.comes_from(merger)).map(move => Move { ..move, is_settled: false })
}

spec fn Village.cuts_from(self, first: Int, ended: [ParishId], date: Date) -> Int {
  decreases @moves.size + 1 - first

  if not 0 <= first <= @moves.size { return 0 }
  stay = @stay_after(first)
  @cuts_from(first + 1, ended, date)
    + if stay.is_cut_short(ended, date) and stay.ended != date { 1 } else { 0 }
}

// Wherever the village may still be in one of the ended parishes, it goes on in the merger's.
pub fn Village.follow_merger(edit self, merger: Move, ended: [ParishId]) {
  require merger.cause is :merger
  claim @has_followed(merger, ended, old self)

  spec was = self
  for made in reverse 0..@moves.size + 1 {
    invariant @moves.size == was.moves.size + was.cuts_from(made, ended, merger.date)
    invariant apart_from(merger, @moves) == apart_from(merger, was.moves)
    invariant @last_parish()
      == if made <= was.moves.size
          and was.stay_after(was.moves.size).is_cut_short(ended, merger.date) {
            some(merger.to)
          } else {
            was.last_parish()
          }

    invariant every at in 0..made { @stay_after(at) == was.stay_after(at) }
    invariant every at in made..=was.moves.size { @keeps(made, was.stay_after(at), merger, ended) }
    invariant every at in made..=@moves.size { was.leaves(@stay_after(at), merger, ended) }

    stay = @stay_after(made)
    if not stay.is_cut_short(ended, merger.date) { continue }
    if stay.ended == merger.date { @settle(made, merger) } else { @insert_merger(made, merger) }
  }
}

// Whether the year may lie after the merger, and before the village left the parish that it ends.
spec fn Stay.may_have_merged(self, merger: Move, ended: [ParishId], year: Int) -> Bool {
  @parish is some(id)
    and ended.has(id)
    and (if @is_old_side { @ended != merger.date } else { @outlasts(merger.date) })
    and merger.date.first_new <= year <= @last_year()
}

// A merger's parish gains just the years that the village may have spent there.
pub proof fn a_merger_adds_just_its_years(
  was: Village,
  now: Village,
  merger: Move,
  ended: [ParishId],
  year: Year,
) {
  require now.has_followed(merger, ended, was), not ended.has(merger.to)

  claim may_be_in(now.stays(), merger.to, year)
    == (may_be_in(was.stays(), merger.to, year)
      or any stay in was.stays() { stay.may_have_merged(merger, ended, year) })

  prove every made in 0..=was.moves.size {
    stay = was.stay_after(made)
    stay.may_have_merged(merger, ended, year)
      == (stay.is_cut_short(ended, merger.date)
        and stay.ended != merger.date
        and stay.after(merger).covers(year))
  }

  prove every made in 0..=was.moves.size {
    stay = was.stay_after(made)
    if stay.may_have_merged(merger, ended, year)
        or (stay.parish == merger.to and stay.covers(year)) {
      may_be_in(now.stays(), merger.to, year)
    }
  }
}

// Until a merger is past, no other parish gains or loses a year.
pub proof fn a_merger_spares_earlier_years(
  was: Village,
  now: Village,
  merger: Move,
  ended: [ParishId],
  parish: ParishId?,
  year: Year,
) {
  require now.has_followed(merger, ended, was), parish != merger.to, year <= merger.date.last_old

  claim may_be_in(now.stays(), parish, year) == may_be_in(was.stays(), parish, year)

  prove every made in 0..=was.moves.size {
    stay = was.stay_after(made)
    stay.before(merger).covers(year) == stay.covers(year)
      or not stay.is_cut_short(ended, merger.date)
  }

  prove every made in 0..=was.moves.size {
    stay = was.stay_after(made)
    if stay.covers(year) { may_be_in(now.stays(), stay.parish, year) }
  }
}

spec fn Village.had_from(self, first: Int, stay: Stay) -> Bool {
  any made in 0..=@moves.size { first <= made and @stay_after(made) == stay }
}

// Cuts a stay in two.
fn Village.insert_merger(edit self, at: Size, merger: Move) {
  require at <= @moves.size, merger.cause is :merger
  require at == 0 or are_neighbors(@moves[at - 1], merger.during(@stay_after(at)))
  require at == @moves.size or are_neighbors(merger.during(@stay_after(at)), @moves[at])
  claim @has_names_of(old self) and @first_parish == old @first_parish
  claim @moves.size == (old @moves).size + 1
  claim apart_from(merger, @moves) == apart_from(merger, old @moves)
  claim @stay_after(at) == (old self).stay_after(at).before(merger)
  claim @stay_after(at + 1) == (old self).stay_after(at).after(merger)
  claim every made in 0..at { @stay_after(made) == (old self).stay_after(made) }
  claim every made in at + 2..=@moves.size { @stay_after(made) == (old self).stay_after(made - 1) }
  claim every made in at + 1..@moves.size { @had_from(at, (old self).stay_after(made)) }

  @moves.insert(at, merger.during(@stay_after(at)))
}

// Has a stay end for good with the transfer that has the merger's date.
fn Village.settle(edit self, at: Size, merger: Move) {
  require at < @moves.size, @moves[at].date == merger.date, @moves[at].cause != merger.cause
  claim @has_names_of(old self) and @first_parish == old @first_parish
  claim @moves.size == (old @moves).size
  claim apart_from(merger, @moves) == apart_from(merger, old @moves)
  claim @stay_after(at) == (old self).stay_after(at).before(merger)
  claim every made in 0..=@moves.size {
    made == at or @stay_after(made) == (old self).stay_after(made)
  }

  @moves[at].is_settled = true
}

// The village is the one that it was, with this one move added.
pub spec fn Village.has_made(self, move: Move, was: Village) -> Bool {
  @has_names_of(was) and @first_parish == was.first_parish and @moves == was.moves + [move]
}

// Where the village was once it had made this many moves.
pub fn Village.parish_after(self, moves_made: Int) -> ParishId? {
  require 0 <= moves_made <= @moves.size

  if moves_made == 0 { @first_parish } else { @moves[moves_made - 1].to }
}

pub fn Village.last_parish(self) -> ParishId? {
  claim result == if @moves.last() is some(move) { some(move.to) } else { @first_parish }

  @parish_after(@moves.size)
}

pub fn Village.stay_after(self, moves_made: Int) -> Stay {
  require 0 <= moves_made <= @moves.size

  Stay {
    parish: @parish_after(moves_made),
    began: @moves.get(moves_made - 1)?.date,
    ended: @moves.get(moves_made)?.date,
    is_old_side: @moves.get(moves_made) is some(move)
      and move.cause is :transfer
      and not move.is_settled,
  }
}

// The village's stays in order. Each overlaps the next in the doubtful years of the move.
pub fn Village.stays(self) -> List<Stay> {
  claim result.size == @moves.size + 1
  claim every at in 0..result.size { result[at] == @stay_after(at) }

  List.filled_by(@moves.size + 1, at => @stay_after(at))
}

pub spec fn may_be_in(stays: [Stay], parish: ParishId?, year: Int) -> Bool {
  any stay in stays { stay.parish == parish and stay.covers(year) }
}

pub proof fn every_year_has_a_stay(village: Village, year: Int) {
  claim any stay in village.stays() { stay.covers(year) }

  at = village.moves.find_where(move => year <= move.date.last_old) else village.moves.size
  prove village.stays()[at].covers(year)
}

// Whether the move at `at` is a merger inside the one at `outer`, or on its old side.
pub spec fn Village.has_inside(self, outer: Int, at: Int) -> Bool {
  @moves.get(at) is some(merger)
    and @moves.get(outer) is some(move)
    and (lies_inside(merger.cause, merger.date, move)
      or (at < outer and lies_within(merger, move) and merger.date != move.date))
}

pub proof fn a_doubtful_year_is_in_both_parishes(village: Village, at: Size, year: Int) {
  require at < village.moves.size, village.moves[at].date.is_doubtful(year)

  claim village.has_inside(at, at - 1) or may_be_in(village.stays(), village.parish_after(at), year)
  claim village.has_inside(at, at + 1) or may_be_in(village.stays(), village.moves[at].to, year)
}

// The stays from `first` to `last` leave out no year between their ends.
pub proof fn stays_leave_no_gap(village: Village, first: Size, last: Size, year: Int) {
  require first <= last <= village.moves.size
  require first == 0 or village.moves[first - 1].date.first_new <= year
  require last == village.moves.size or year <= village.moves[last].date.last_old
  decreases last - first

  claim any made in first..=last { village.stay_after(made).covers(year) }

  if not village.stay_after(first).covers(year) {
    stays_leave_no_gap(village, first + 1, last, year)
  }
}

// The year comes after this many moves, and isn't a doubtful year of any.
pub spec fn Village.is_certain_after(self, moves_made: Int, year: Int) -> Bool {
  0 <= moves_made <= @moves.size
    and (moves_made == 0 or @moves[moves_made - 1].date.last_old < year)
    and (moves_made == @moves.size or year < @moves[moves_made].date.first_new)
    and every move in @moves { not move.date.is_doubtful(year) }
}

// In a year that's not in doubt, the moves that have been made come before those that haven't.
proof fn made_moves_come_first(village: Village, earlier: Size, later: Size, year: Int) {
  require earlier <= later < village.moves.size
  require every move in village.moves { not move.date.is_doubtful(year) }
  decreases later

  claim if village.moves[later].date.last_old < year { village.moves[earlier].date.last_old < year }

  if earlier < later { made_moves_come_first(village, earlier, later - 1, year) }
}

pub proof fn a_certain_year_is_in_one_parish(
  village: Village,
  moves_made: Size,
  year: Int,
  parish: ParishId?,
) {
  require village.is_certain_after(moves_made, year)

  claim may_be_in(village.stays(), parish, year) == (parish == village.parish_after(moves_made))

  prove every at in 0..moves_made { village.moves[at].date.last_old < year } by {
    made_moves_come_first(village, at, moves_made - 1, year)
  }

  prove every at in moves_made..village.moves.size { year < village.moves[at].date.first_new }
}
