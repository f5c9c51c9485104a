// A plain model of a district, which keeps every year separately. It uses none of the program's
// code.
import ./lines {
  Alias, Book, Change, Duty, first_homes, nowhere, parish_names, spellings, village_names,
}

fn Change.clashes_with(self, earlier: Change) -> Bool {
  earlier.last > @last and not @is_inside(earlier)
}

pub data Model {
  changes: List<Change> = [],
  homes: List<Text> = first_homes,
  open: Set<Text> = Set.of(["A", "B"]),
  // For each village, the changes that moved it, apart from mergers inside its transfers.
  moves: List<List<Change>> = [[], [], [], [], [], []],
  // The years from which a parish did or didn't exist.
  turns: List<(Text, Int, Bool)> = [("A", 0, true), ("B", 0, true)],
  // The last doubtful year of a parish's foundation.
  founded_by: Map<Text, Int> = Map(),
  // The changes that founded or ended each parish.
  milestones: List<(Text, Change)> = [],
  duties: List<Duty> = [],
  aliases: List<Alias> = [],
}

pub fn Model.knows(self, parish: Str) -> Bool { @turns.any(turn => turn.0 == parish) }

pub fn Model.changes_to(self, parish: Text) -> List<Change> {
  @changes.filter(change => change.to == parish or change.from.has(parish))
}

fn Model.would_move(self, change: Change, village: Int) -> Bool {
  change.villages.has(village) or change.ended().has(@homes[village])
}

pub fn Model.allows(self, change: Change) -> Bool {
  Change { from, to, last, .. } = change
  if change.villages.any(village => @homes[village] != from[0]) { return false }
  for village, moves in @moves {
    if @would_move(change, village) and moves.last() is some(move) and change.clashes_with(move) {
      return false
    }
  }

  ended = change.ended()
  can_close = not ended.is_empty()
    and ended.all(
      parish => @open.has(parish)
        and not @changes_to(parish).any(earlier => change.clashes_with(earlier))
    )
  can_open = not @open.has(to) and @changes_to(to).all(earlier => earlier.last <= last)
  match change.verb {
    :found => can_open
    :split => @is_open_by(from[0], last) and can_open
    :merge => can_close and (@is_open_by(to, last) or not (@knows(to) or from.has(to)))
    :transfer =>
      (from[0] == nowhere or @is_open_by(from[0], last)) and @is_open_by(to, last) and from[0] != to
  }
}

fn Model.is_open_by(self, parish: Str, year: Int) -> Bool {
  @open.has(parish) and (@founded_by.get(parish) else 0) <= year
}

pub fn Model.apply(edit self, change: Change) {
  @changes.push(change)
  for village in 0..village_names.size {
    if @would_move(change, village) {
      @homes[village] = change.to
      if not change.is_inside(@moves[village].last()) { @moves[village].push(change) }
    }
  }

  if @open.add(change.to) {
    @turns.push((change.to, change.first, true))
    @founded_by[change.to] = change.last
    @milestones.push((change.to, change))
  }

  for parish in change.ended() {
    _ = @open.swap_remove(parish)
    @turns.push((parish, change.last + 1, false))
    @milestones.push((parish, change))
  }
}

// The model after these changes, unless one of them is impossible.
pub fn replay(changes: [Change]) -> Model? {
  var model = Model {}
  for change in changes {
    if not model.allows(change) { return none }
    model.apply(change)
  }

  model
}

pub data Stay { village: Text, parish: Text, joined: Change? = none, left: Change? = none }

pub fn Stay.has(self, year: Int) -> Bool {
  (@joined?.first else 0) <= year <= (@left?.last else 9999)
}

pub fn Model.stays_of(self, at: Int) -> List<Stay> {
  village = village_names[at]
  var stays: List<Stay> = [Stay { village, parish: first_homes[at] }]
  for move in @moves[at] {
    stays[stays.size - 1].left = move
    stays.push(Stay { village, parish: move.to, joined: move })
  }

  stays
}

pub fn Model.stays(self) -> List<Stay> {
  List.filled_by(village_names.size, at => @stays_of(at)).flat_map(stays => stays)
}

// The mergers that the stay's parish goes through, during the transfer at either end of the stay.
pub fn Model.mergers_during(self, stay: Stay) -> List<Change> {
  var found = List<Change>(), is_leaving = false
  for change in @changes {
    is_during = change.is_inside(stay.joined) or (is_leaving and change.may_be_during(stay.left))
    if is_during and change.ended().has(found.last()?.to else stay.parish) {
      // The village had gone when the parish ended.
      if change.when() == stay.left?.when() { break }
      found.push(change)
    }

    if change == stay.left { is_leaving = true }
  }

  found
}

// In a doubtful year this has both sides of the move, each followed through its mergers.
pub fn Model.parishes_of(self, village: Int, year: Int) -> List<Text> {
  var possible = Set<Text>()
  for stay in @stays_of(village) {
    if not stay.has(year) { continue }

    var side: List<Text> = [stay.parish]
    for merger in @mergers_during(stay) {
      if year > merger.last { side.clear() }
      if year >= merger.first { side.push(merger.to) }
    }

    possible.extend(side)
  }

  possible.keys().sorted()
}

// The pages list such a village's stays in their own way, so they're only checked year by year.
pub fn Model.has_merger_during_transfer(self, name: Str) -> Bool {
  village = village_names.find(name) else return false
  @stays_of(village).any(stay => not @mergers_during(stay).is_empty())
}

// Whether one date has a village leave a parish and come back, or both founds a parish and ends it.
pub fn Model.depends_on_order(self) -> Bool {
  stays = @stays()
  for at, stay in stays {
    for later in stays[at + 1..] {
      is_back = later.village == stay.village and later.parish == stay.parish
      if is_back and later.joined?.when() == stay.left?.when() { return true }
    }
  }

  any founding in @changes {
    founding.verb is :found | :split
      and @changes.any(other => other.when() == founding.when() and other.ended().has(founding.to))
  }
}

pub fn Model.exists(self, parish: Str, year: Int) -> Bool {
  @turns.last_where(turn => turn.0 == parish and turn.1 <= year) is some(turn) and turn.2
}

pub fn Model.home_of(self, chapel: Str) -> Int? {
  @duties.first_where(duty => duty.name() == chapel)?.first
}

pub fn Model.has_page(self, place: Str) -> Bool { @knows(place) or @home_of(place) is not none }

pub fn Model.records(self, chapel: Str, kind: Int, year: Int) -> Bool {
  @duties.any(duty => duty.name() == chapel and duty.records(kind, year))
}

pub fn Model.keeps(self, place: Str, kind: Int, year: Int) -> Bool {
  @exists(place, year) or @records(place, kind, year)
}

pub fn Model.serves(self, chapel: Str, village: Int, kind: Int, year: Int) -> Bool {
  @duties.any(
    duty => duty.name() == chapel
      and (duty.first == village or duty.others[village])
      and duty.records(kind, year)
      and @parishes_of(village, year).any(parish => @parishes_of(duty.first, year).has(parish))
  )
}

// The chapels that a village's row lists as such, in order of name.
pub fn Model.chapels_of(self, village: Int, kind: Int, year: Int) -> List<Text> {
  parish_names.filter(
    name => @serves(name, village, kind, year) and not @parishes_of(village, year).has(name)
  )
}

pub fn Model.is_certainly_a_parish(self, place: Str, year: Int) -> Bool {
  @exists(place, year)
    and not @milestones.any(
      ((name, change)) => name == place and change.first <= year <= change.last
    )
}

// The village that has this name, as its own or otherwise.
pub fn Model.owner_of(self, pick: Int) -> Int? {
  if pick < village_names.size { return pick }
  @aliases.first_where(alias => alias.others.has(pick))?.village()
}

// A village's other names in alphabetical order, each as it was first written.
pub fn Model.other_names(self, village: Int) -> List<Text> {
  var found = List<Text>()
  for pick in village_names.size..spellings.size {
    alias = @aliases.first_where(line => line.others.has(pick)) else continue
    if alias.village() == village { found.push(alias.written(pick)) }
  }

  found
}

// The positions of the books to search: the originals, or else the copies.
pub fn cited(books: [Book], parish: Str, kind: Int, year: Int) -> List<Int> {
  var originals = List<Int>(), copies = List<Int>()
  for at, book in books {
    has_year = book.runs.any(run => run.has(kind, year))
    if parish_names[book.parish] != parish or not has_year { continue }
    if book.is_copy { copies.push(at) } else { originals.push(at) }
  }

  if originals.is_empty() { copies } else { originals }
}
