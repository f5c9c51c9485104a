// Follows a village through a merger, which may come during one of its transfers.
//
// In a transfer's doubtful years the village is on one of two sides: the old side if it hasn't yet
// moved, and the new side if it has. A merger can end the parish of either. Its move then stands
// before the transfer's for the old side, and after it for the new. So if Upton moves from Ash to
// Elm in 1700-1760, and Ash merges into Oak in 1750, its stays are Ash, Oak and Elm.
//
// Two kinds of merger on the old side need more than that:
// - A late one may end after the transfer, as 1710-1780 would. The village has gone by then, so the
//   move's date is cut off at the transfer's last year.
// - A tie has exactly the transfer's date, and is taken to come after it. The village doesn't
//   follow it, or any later merger on that side, even if the parish is restored.
part of villages

// What a merger does to a stay. A division leaves its first part in the parish that ends, and puts
// the rest in the merger's.
type Effect = nothing | division | tie

// The merger ends these parishes on this date.
fn Stay.effect_of(self, ended: [ParishId], date: Date) -> Effect {
  if @parish is not some(id) or not ended.has(id) { return :nothing }
  if @outlasts(date) { return :division }

  // An old side also follows a merger that just may have come before the transfer.
  if not @is_old_side or @last_year() < date.first_new { return :nothing }
  if @ended == date { :tie } else { :division }
}

// Whether the merger may end the stay.
pub fn Stay.is_cut_short(self, ended: [ParishId], date: Date) -> Bool {
  @effect_of(ended, date) != :nothing
}

pub fn Village.is_cut_short(self, ended: [ParishId], date: Date) -> Bool {
  any made in 0..=@moves.size { @stay_after(made).is_cut_short(ended, date) }
}

fn Move.has_old_side(self) -> Bool { @cause is :transfer and not @is_tied }

// The merger as it may have come during the stay. It differs only if it's late.
fn Move.during(self, stay: Stay) -> Move {
  if not @date.first_new <= stay.last_year() < @date.last_old { return self }
  Move { ..self, date: Date { ..@date, last_old: stay.last_year() }, is_late: true }
}

// Wherever the village may still be in one of the ended parishes, it goes on in the merger's.
pub fn Village.follow_merger(edit self, merger: Move, ended: [ParishId]) {
  require merger.cause is :merger
  claim @has_followed(merger, ended, old self)

  spec was = self
  for made in reverse 0..@moves.size + 1 {
    invariant @moves.size == was.moves.size + was.cuts_from(made, ended, merger.date)
    invariant apart_from(merger, @moves) == apart_from(merger, was.moves)
    invariant @last_parish()
      == if made <= was.moves.size
          and was.stay_after(was.moves.size).is_cut_short(ended, merger.date) {
            some(merger.to)
          } else {
            was.last_parish()
          }

    invariant every at in 0..made { @stay_after(at) == was.stay_after(at) }
    invariant every at in made..=was.moves.size { @keeps(made, was.stay_after(at), merger, ended) }
    invariant every at in made..=@moves.size { was.leaves(@stay_after(at), merger, ended) }

    match @stay_after(made).effect_of(ended, merger.date) {
      :nothing => {}
      :division => @divide(made, merger)
      :tie => @tie(made, merger)
    }
  }
}

fn Village.divide(edit self, at: Size, merger: Move) {
  require at <= @moves.size, merger.cause is :merger
  require at == 0 or are_neighbors(@moves[at - 1], merger.during(@stay_after(at)))
  require at == @moves.size or are_neighbors(merger.during(@stay_after(at)), @moves[at])
  claim @has_names_of(old self) and @first_parish == old @first_parish
  claim @moves.size == (old @moves).size + 1
  claim apart_from(merger, @moves) == apart_from(merger, old @moves)
  claim @stay_after(at) == (old self).stay_after(at).before(merger)
  claim @stay_after(at + 1) == (old self).stay_after(at).after(merger)
  claim every made in 0..at { @stay_after(made) == (old self).stay_after(made) }
  claim every made in at + 2..=@moves.size { @stay_after(made) == (old self).stay_after(made - 1) }
  claim every made in at + 1..@moves.size { @had_from(at, (old self).stay_after(made)) }

  @moves.insert(at, merger.during(@stay_after(at)))
}

fn Village.tie(edit self, at: Size, merger: Move) {
  require at < @moves.size, @moves[at].date == merger.date, @moves[at].cause != merger.cause
  claim @has_names_of(old self) and @first_parish == old @first_parish
  claim @moves.size == (old @moves).size
  claim apart_from(merger, @moves) == apart_from(merger, old @moves)
  claim @stay_after(at) == (old self).stay_after(at).before(merger)
  claim every made in 0..=@moves.size {
    made == at or @stay_after(made) == (old self).stay_after(made)
  }

  @moves[at].is_tied = true
}

// Whether a change of this cause and date can be made after an earlier one. Only a merger may lie
// inside another change's years, and only inside a transfer's.
pub fn can_follow(cause: Cause, date: Date, earlier: Move) -> Bool {
  date.can_follow(earlier.date)
    or (cause is :merger and earlier.cause is :transfer and date.is_inside(earlier.date))
}

// A move follows the one before it, unless that's a merger on its old side.
fn are_neighbors(earlier: Move, later: Move) -> Bool {
  can_follow(later.cause, later.date, earlier)
    or (earlier.cause is :merger and later.cause is :transfer and later.date.contains(earlier.date))
}

// The move that a merger has to follow, and can't. It needn't follow those on the other side of a
// transfer, so only the last move counts, and only if the merger ends the parish that it led to.
pub fn Village.merger_clash(self, ended: [ParishId], date: Date) -> Move? {
  move = try @moves.last()
  if ended.has(move.to) and not can_follow(:merger, date, move) { move } else { none }
}

// Such a merger puts the moves' dates out of order. A late one may not, since its date can be the
// transfer's own once it's cut off.
pub fn Village.has_merger_during_transfer(self) -> Bool {
  any at in 1..@moves.size {
    @moves[at - 1].is_late or not @moves[at].date.can_follow(@moves[at - 1].date)
  }
}
