// Builds a history by playing its changes in order, and refuses a change that couldn't have
// happened.
part chronicle_specs

import ./chapel_meaning { home_of, lines_of }
import ./history {
  Archive, ArchiveId, Chapel, Duty, Event, EventId, History, Life, Parish, ParishId, VillageId,
}
import ./meaning { has_ended, is_called, lives_of }
import ./names { Name }
import ./statements { Action, Change, ChapelLine, Listing, Mistake }
import ./villages { Cause, Move, Village }
import ./volumes { Section, Volume }
import ./years { Date, Span }

pub type Chronicle {
  pub readonly history: History,
  archive_ids: Map<Text, ArchiveId> = Map(),
  parish_ids: Map<Text, ParishId> = Map(),
  village_ids: Map<Text, VillageId> = Map(),       // By their own names and their other names.
  members: Map<ParishId, Set<VillageId>> = Map(),  // The villages that have ever been in each.
  // The changes that have been made, which only proofs can see.
  pub readonly played: ProofOnly<List<Change>> = proof_only([]),
}
  claim @history.parishes.size <= 1 << 32 and @history.villages.size <= 1 << 32  // Each has an id.
  // A name finds just the place that has it.
  claim every key, id in @parish_ids { @history.has(id) and @history.parishes[id].name.key == key }
  claim every id: ParishId, parish in @history.parishes { @parish_ids.get(parish.name.key) == id }
  claim every key, id in @village_ids {
    Int(id) < @history.villages.size and @history.villages[id].answers_to(key)
  }
  claim every id: VillageId, village in @history.villages {
    @village_ids.get(village.name.key) == id
      and every other in village.other_names { @village_ids.get(other.key) == id }
  }
  // A merger only looks at its parishes' members, so no village may be missing from them.
  claim every id: VillageId, village in @history.villages { is_enrolled(@members, id, village) }
  claim @history.has_stays_within_lives()

pub fn Chronicle.new(title: Str, period: Span) -> Chronicle {
  Chronicle { history: History { title, period } }
}

// Adds a village as it was before any change.
pub fn Chronicle.add_village(edit self, name: Name, parish: ParishId?) {
  proved require if parish is some(id) { current_life(@history, id) == Life {} }
  claim @history.parishes == old @history.parishes

  if @village_ids.has(name.key) {
    fail Mistake { message: "there's already a village called {name.text}" }
  }

  @history.villages.push(Village(name, parish))
  id = VillageId.at(@history.villages, @history.villages.size - 1)
  @village_ids[name.key] = id
  if parish is some(home) { @members.get_or_insert(home, Set()).add(id) }
}

// Adds a parish that's older than any change.
pub fn Chronicle.add_ancient_parish(edit self, name: Name, village_names: [Name]) {
  @check_can_open(name, none)
  id = @open(name, none)
  for village in village_names { @add_village(village, id) }
}

// Other names come after all the villages, and before any line that may use them.
pub fn Chronicle.add_other_names(edit self, own_name: Name, other_names: [Name]) {
  claim succeeds == meaning.can_name(old @history, own_name, other_names)

  // The line names its own village and no other, and changes nothing else.
  claim @history.parishes == old @history.parishes
    and @history.villages.size == old @history.villages.size
  claim if succeeds {
    every at, was in old @history.villages {
      meaning.was_named(was, @history.villages[at], own_name, other_names)
    }
  }

  id = @village_by_own_name(own_name)
  for done, name in other_names {
    invariant every taken in other_names[..done] { @village_ids.get(taken.key) == id }
    invariant every at, was in old @history.villages {
      meaning.was_named(was, @history.villages[at], own_name, other_names[..done])
    }

    if @village_ids.get(name.key) is some(owner) {
      if owner == id { continue }
      fail Mistake {
        message: "{name.text} is already a name of the village {@history.villages[owner].name.text}",
      }
    }

    @history.villages[id].add_other_name(name)
    @village_ids[name.key] = id
  }
}

pub fn Chronicle.add_archive(edit self, code: Name, archive: Archive) {
  if @archive_ids.has(code.key) {
    fail Mistake { message: "there's already an archive with the code {code.text}" }
  }

  @history.archives.push(archive)
  @archive_ids[code.key] = ArchiveId.at(@history.archives, @history.archives.size - 1)
}

// Chapels come after the changes, which so go on just as if there were none.
pub fn Chronicle.add_chapel(edit self, line: ChapelLine) {
  // A chapel line moves no village, and founds or ends no parish.
  claim @history.villages == old @history.villages and keeps_lives(old @history, @history)

  // It adds to its own chapel and to no other, and never makes one stand somewhere else.
  claim if succeeds {
    @parish_id(line.name) is some(own)
      and chapel_meaning.has_gained(old @history, @history, own, line)
      and every id: ParishId {
        id == own or lines_of(@history, id) == lines_of(old @history, id)
      }
  }

  claim every id: ParishId {
    home_of(old @history, id) is not some(home) or home_of(@history, id) == home
  }

  home = @village_id(line.villages[0])
  id = @enlist(line.name)

  // The first line says where the chapel stands, even if it has some other mistake.
  if @history.parishes[id].chapel is none { @history.parishes[id].chapel = Chapel { home } }

  named = line.villages.map(name => @village_id(name))
  @check_listed_once(line.villages)
  @check_chapel(id, home, line.sections)
  edit chapel = @history.parishes[id].chapel else panic("it has just been made one")
  chapel.duties.push(Duty { villages: named, sections: line.sections, note: line.note })
}

fn Chronicle.check_chapel(self, id: ParishId, home: VillageId, sections: [Section]) {
  name = @history.parish_name(id)
  if @history.parishes[id].chapel is some(chapel) and chapel.home != home {
    first = @history.villages[chapel.home].name.text
    fail Mistake {
      message: "{name} stands in {first}, as its first line says, so {first} has to come first here too",
    }
  }

  for life in @history.parishes[id].lives {
    for section in sections {
      clash = section.years.certainly_between(life.founded, life.ended) else continue
      fail Mistake {
        message: "{name} is a parish in {clash.label()}, so it can't be a chapel then",
      }
    }
  }
}

// Volumes come after the changes and the chapels, which may name their places.
pub fn Chronicle.add_volume(edit self, listing: Listing) {
  claim @history.villages == old @history.villages

  parish = @parish_id(listing.parish)
    else fail Mistake { message: "there's no parish called {listing.parish.text}" }
  archive = @archive_ids.get(listing.archive.key)
    else fail Mistake { message: "there's no archive with the code {listing.archive.text}" }

  Listing { form, sections, reference, note, .. } = listing
  @history.parishes[parish].volumes.push(Volume { form, sections, archive, reference, note })
}

// Finds a parish that has existed at any time so far.
fn Chronicle.parish_id(self, name: Name) -> ParishId? { @parish_ids.get(name.key) }

fn Chronicle.village_id(self, name: Name) -> VillageId {
  claim succeeds == any village in @history.villages { village.answers_to(name.key) }
  claim if succeeds { chapel_meaning.is_village(@history, result, name) }

  @village_ids.get(name.key)
    else fail Mistake { message: "no parish or village line lists a village called {name.text}" }
}

fn Chronicle.village_by_own_name(self, name: Name) -> VillageId {
  if @village_ids.get(name.key) is some(id) and @history.villages[id].name.key == name.key {
    return id
  }

  fail Mistake {
    message: "an alias line begins with a village's own name, but no parish or village line lists a village called {name.text}",
  }
}

// A list that repeats a name is malformed, but it may still have two names of one village.
fn Chronicle.check_listed_once(self, listed: [Name]) {
  var spellings = Map<VillageId, Text>()
  for name in listed {
    id = @village_id(name)
    if spellings.get(id) is some(first) {
      fail Mistake {
        message: "{@history.villages[id].name.text} is listed twice, as {first} and as {name.text}",
      }
    }

    spellings[id] = name.text
  }
}

// Finds the parish or chapel of this name, and adds it if it's new.
fn Chronicle.enlist(edit self, name: Name) -> ParishId {
  if not @parish_ids.has(name.key) {
    @history.parishes.push(Parish { name })
    @parish_ids[name.key] = ParishId.at(@history.parishes, @history.parishes.size - 1)
  }

  @parish_ids[name.key]
}

// Finds a parish that hasn't been merged away.
fn Chronicle.current_id(self, name: Name) -> ParishId? {
  id = try @parish_id(name)
  if @history.parishes[id].exists() { id } else { none }
}

fn Chronicle.check_can_open(self, name: Name, founded: Date?) {
  id = @parish_id(name) else return
  if @history.parishes[id].exists() {
    fail Mistake { message: "there's already a parish called {name.text}" }
  }

  if founded is some(date) { @check_follows_all(id, :foundation, date) }
}

// Founds a parish, or restores one that was merged away.
fn Chronicle.open(edit self, name: Name, founded: Date?) -> ParishId {
  proved require @current_id(name) is none
  claim is_called(@history, result, name) and keeps_names(old @history, @history)
  claim @history.villages == old @history.villages
  claim current_life(@history, result) == Life { founded }
  claim every id: ParishId {
    before = lives_of(old @history, id)
    lives_of(@history, id) == if id == result { before + [Life { founded }] } else { before }
  }

  id = @enlist(name)
  @history.parishes[id].lives.push(Life { founded })
  id
}

fn Chronicle.close(edit self, id: ParishId, date: Date) {
  proved require are_vacated(@history.villages, [id], date)
  claim @history.events == old @history.events
  claim keeps_names(old @history, @history) and @history.villages == old @history.villages
  claim just_these_ended(old @history, @history, [id], date)

  edit lives = @history.parishes[id].lives
  lives[lives.size - 1].ended = date
}

// Changes are played in order of their first years, so one that can't follow another ends first.
fn dates_clash(earlier: Move) -> Mistake {
  Mistake {
    message: "this has to follow the change on line {earlier.line}, which may be as late as {earlier.date.last_old}, so narrow that date or widen this one",
  }
}

// A parish can only be ended or restored after all its other changes, or ended inside a transfer.
fn Chronicle.check_follows_all(self, id: ParishId, cause: Cause, date: Date) {
  for event_id in @history.parishes[id].events {
    earlier = @history.events[event_id].move()
    if not villages.can_follow(cause, date, earlier) { fail dates_clash(earlier) }
  }
}

// Finds a parish that exists on this date.
fn Chronicle.existing(self, name: Name, date: Date) -> ParishId {
  claim if succeeds {
    @current_id(name) == result and is_founded_by(@history, result, date)
  }

  id = @parish_id(name)
    else fail Mistake { message: "no parish called {name.text} has been founded by then" }

  parish = @history.parishes[id]
  if not parish.exists() {
    merger = @history.events[parish.events[parish.events.size - 1]]
    fail Mistake { message: "{name.text} has been merged away by then, on line {merger.line}" }
  }

  if parish.lives[parish.lives.size - 1].founded is some(founded) and not date.can_follow(founded) {
    foundation = @history.events.first_where(event => event.to == id and event.date == founded)
    fail dates_clash(foundation?.move() else panic("an event founded the parish"))
  }

  id
}

// Finds villages that the editor says are in this parish, or in none.
fn Chronicle.villages_in(self, parish: ParishId?, listed: [Name]) -> Set<VillageId> {
  claim if succeeds {
    every id: VillageId, village in @history.villages {
      result.has(id) == any name in listed { village.answers_to(name.key) }
    }
  }

  claim if succeeds {
    every name in listed {
      any village in @history.villages {
        village.answers_to(name.key) and village.last_parish() == parish
      }
    }
  }

  var found = Set<VillageId>()
  for name in listed {
    id = @village_id(name)
    actual = @history.villages[id].last_parish()
    if actual != parish {
      advice = if parish is none {
        "so it has to leave by a split or a transfer"
      } else {
        "not in {@history.parish_name(parish)}"
      }

      fail Mistake { message: "{name.text} is in {@history.parish_name(actual)} by then, {advice}" }
    }

    found.add(id)
  }

  @check_listed_once(listed)
  found
}

fn Chronicle.check_can_move(self, id: VillageId, cause: Cause, from: [ParishId], date: Date) {
  village = @history.villages[id]
  clash = if cause is :merger { village.merger_clash(from, date) } else { village.clash(date) }
  if clash is some(move) { fail dates_clash(move) }
}

fn Chronicle.move_village(edit self, id: VillageId, event: Event) {
  require Int(id) < @history.villages.size
  proved require is_founded_by(@history, event.to, event.date)
  claim @history.events == old @history.events
  claim @history.parishes == old @history.parishes
    and @history.villages.size == old @history.villages.size
  claim every other: VillageId, was in old @history.villages {
    if other == id {
      meaning.took_part(was, @history.villages[other], event)
    } else {
      @history.villages[other] == was
    }
  }

  spec before = @history.villages[id]
  edit village = @history.villages[id]
  if event.cause is :merger {
    village.follow_merger(event.move(), event.from)
  } else if not village.add_move(event.move()) {
    panic("the move's date was checked")
  }

  prove meaning.took_part(before, @history.villages[id], event)
  proof stays_only_shrink(before, @history.villages[id], event)
  @members.get_or_insert(event.to, Set()).add(id)
}

// Adds the event to the history of each parish that it names.
fn Chronicle.log(edit self, event: Event) {
  claim keeps_names(old @history, @history) and @history.villages == old @history.villages
  claim keeps_lives(old @history, @history)
  claim @history.events.last() == event
  claim current_life(@history, event.to) == current_life(old @history, event.to)

  @history.events.push(event)
  id = EventId.at(@history.events, @history.events.size - 1)
  for parish in event.from + [event.to] { @history.parishes[parish].events.push(id) }
}

fn Chronicle.record(edit self, event: Event) {
  proved require fits(@history, event)
  claim keeps_names(old @history, @history)
  claim @history.events.last() == event
  claim just_these_moved(old @history, @history, event.villages, event)
  claim keeps_lives(old @history, @history)

  @log(event)
  for village in event.villages { @move_village(village, event) }
}

fn Chronicle.carry_out(edit self, event: Event) {
  proved require fits(@history, event)
  proved require if event.cause == :merger {
    not event.from.has(event.to) and every id: VillageId, village in @history.villages {
      if village.is_cut_short(event.from, event.date) { event.villages.has(id) }
    }
  }

  claim keeps_names(old @history, @history)
  claim @history.events.last() == event
  claim just_these_moved(old @history, @history, event.villages, event)
  claim if event.cause == :merger {
    just_these_ended(old @history, @history, event.from, event.date)
      and are_vacated(@history.villages, event.from, event.date)
  } else {
    keeps_lives(old @history, @history)
  }

  @record(event)
  if event.cause is :merger {
    spec moved = @history.villages
    prove every id: VillageId, village in @history.villages {
      not village.is_cut_short(event.from, event.date)
    } by {
      merger_vacates((old @history.villages)[Int(id)], village, event)
    }

    for at, parish in event.from {
      invariant @history.villages == moved and keeps_names(old @history, @history)
      invariant just_these_ended(old @history, @history, event.from[..at], event.date)

      @close(parish, event.date)
    }
  }
}

// What a change would do: the parishes that it takes villages from, and those villages.
data Plan { cause: Cause, from: List<ParishId>, villages: Set<VillageId> }

fn Chronicle.plan_merger(self, old_names: [Name], new_name: Name, date: Date) -> Plan {
  claim if succeeds { result.cause == :merger }
  claim if succeeds and @current_id(new_name) is some(to) { is_founded_by(@history, to, date) }
  claim if succeeds {
    every id: ParishId {
      result.from.has(id)
        == any name in old_names { name.key != new_name.key and is_called(@history, id, name) }
    }
  }

  claim if succeeds {
    every id: VillageId, village in @history.villages {
      result.villages.has(id) == village.is_cut_short(result.from, date)
    }
  }

  merged = old_names.map(name => @existing(name, date))
  to: ParishId? = if @parish_id(new_name) is none { none } else { @existing(new_name, date) }
  from = merged.filter(id => id != to)
  if from.is_empty() {
    fail Mistake { message: "{new_name.text} can't merge with itself" }
  }

  Plan { cause: :merger, from, villages: @villages_still_in(from, date) }
}

// The villages that are in these parishes, or may not have left them by this date.
fn Chronicle.villages_still_in(self, ended: [ParishId], date: Date) -> Set<VillageId> {
  claim every id: VillageId, village in @history.villages {
    result.has(id) == village.is_cut_short(ended, date)
  }

  var found = Set<VillageId>()
  for at, parish in ended {
    invariant every done in ended[..at] {
      if @members.get(done) is some(ids) {
        every id in ids { found.has(id) }
      }
    }

    if @members.get(parish) is some(ids) { found.add_all(ids) }
  }

  prove every id: VillageId, village in @history.villages {
    if village.is_cut_short(ended, date) { found.has(id) }
  }

  found.retain(id => @history.villages[id].is_cut_short(ended, date))
  found
}

// Looks up the places in a change.
fn Chronicle.plan(self, action: Action, date: Date) -> Plan {
  claim if succeeds { meaning.finds_its_villages(@history, action) }
  claim if succeeds and @current_id(action.destination()) is some(to) {
    is_founded_by(@history, to, date)
  }

  claim if succeeds {
    every id: VillageId, village in @history.villages {
      result.villages.has(id) == meaning.moves(@history, action, date, village)
    }
  }

  claim if succeeds {
    every id: ParishId {
      (result.cause == :merger and result.from.has(id)) == meaning.ends(@history, action, id)
    }
  }

  match action {
    :found(name, listed) => {
      moved = @villages_in(none, listed)
      @check_can_open(name, date)
      Plan { cause: :foundation, from: [], villages: moved }
    }
    :split(old_name, new_name, listed) => {
      from = @existing(old_name, date)
      @check_can_open(new_name, date)
      Plan { cause: :split, from: [from], villages: @villages_in(from, listed) }
    }
    :merge(old_names, new_name) => @plan_merger(old_names, new_name, date)
    :transfer(old_name, new_name, listed) => {
      home = old_name.map(name => @existing(name, date))
      if home == @existing(new_name, date) {
        fail Mistake { message: "a transfer needs two different parishes" }
      }

      from: List<ParishId> = if home is some(id) { [id] } else { [] }
      Plan { cause: :transfer, from, villages: @villages_in(home, listed) }
    }
  }
}

// Changes have to come in order of their dates.
pub fn Chronicle.apply(edit self, line: Int, change: Change) {
  // A change that's refused leaves no trace, so it can be tried again later.
  claim if fails { identical(self, old self) }

  claim if succeeds { @played == old @played + [change] }

  // A change is refused if a village isn't where it says.
  claim if succeeds { meaning.finds_its_villages(old @history, change.action) }

  // A change moves just its own villages, on its date and to its parish.
  claim @history.villages.size == old @history.villages.size
  claim if succeeds {
    @history.events.last() is some(event)
      and meaning.is_event_of(@history, change, event)
      and every at, was in old @history.villages {
        now = @history.villages[at]
        if meaning.moves(old @history, change.action, change.date, was) {
          meaning.took_part(was, now, event)
        } else {
          now == was
        }
      }
  }

  // A merger leaves no village behind, on either side of a transfer.
  claim if succeeds and change.action is :merge(_, _) {
    every village in @history.villages {
      not meaning.moves(@history, change.action, change.date, village)
    }
  }

  // A change founds and ends just its own parishes, on its date.
  claim if succeeds {
    every id: ParishId { meaning.dates_parish(old @history, @history, change, id) }
  }

  Change { date, action, note } = change
  Plan { cause, from, villages: moved } = @plan(action, date)
  for village in moved { @check_can_move(village, cause, from, date) }
  if cause is :merger {
    for parish in from { @check_follows_all(parish, cause, date) }
  }

  to = @current_id(action.destination()) else @open(action.destination(), date)
  prove is_called(@history, to, action.destination()) and keeps_names(old @history, @history)
  prove meaning.leads_to(@history, action, cause, to)
  event = Event { line, date, cause, from, to, villages: moved.keys(), note }
  prove every id: VillageId, village in @history.villages {
    event.villages.has(id) == meaning.moves(old @history, action, date, village)
  }

  prove not meaning.ends(old @history, action, to)
  @carry_out(event)
  @played = proof_only(@played + [change])
  prove meaning.is_move_of(@history, change, event.move())
}
