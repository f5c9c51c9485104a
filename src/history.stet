// What's known of a district: its parishes and chapels, their books, and its villages.
import ./names { Name }
import ./villages { Cause, Move, Stay, Village }
import ./volumes { Section, Volume }
import ./years { Date, Span }

pub type ArchiveId = index of History.archives
pub type VillageId = index of History.villages
pub type EventId = index of History.events

// This may be a chapel's, since chapels are kept among the parishes. A village's stays and a
// change's parishes only have those of real parishes.
pub type ParishId = index of History.parishes

pub data Archive { name: Text, website: Text? = none }

// A time when a parish existed. One that was merged away and later restored has two.
pub data Life { founded: Date? = none, ended: Date? = none }

// Whether the life may have taken in any part of the year.
pub spec fn Life.covers(self, year: Int) -> Bool {
  (@founded is not some(founded) or founded.first_new <= year)
    and (@ended is not some(ended) or year <= ended.last_old)
}

// The stay begins no sooner than the life, and ends no later.
pub spec fn Life.contains(self, stay: Stay) -> Bool {
  (@founded is not some(founded)
      or (stay.began is some(began) and founded.first_new <= began.first_new))
    and (@ended is not some(ended)
      or (stay.ended is some(left) and left.last_old <= ended.last_old))
}

// The kinds and years that a chapel recorded for these villages, as one of its lines gives them.
pub data Duty { villages: List<VillageId>, sections: List<Section>, note: Text }

// A chapel stands in its home village, which is the first of each of its lines.
pub data Chapel { home: VillageId, duties: List<Duty> = [] }

// A parish, a chapel, or a place that was each in turn, with one page and one shelf of volumes.
pub data Parish {
  name: Name,
  lives: List<Life> = [],
  events: List<EventId> = [],
  volumes: List<Volume> = [],
  chapel: Chapel? = none,
}

pub fn Parish.is_only_a_chapel(self) -> Bool { @lives.is_empty() }

// Whether the parish has been founded, and hasn't been merged away since.
pub fn Parish.exists(self) -> Bool { @lives.last() is some(life) and life.ended is none }

// A change that the editor listed on this line, with every village that it moved.
pub data Event {
  line: Int,
  date: Date,
  cause: Cause,
  from: List<ParishId>,
  to: ParishId,
  villages: List<VillageId>,
  note: Text,
}

pub fn Event.move(self) -> Move {
  Move { line: @line, date: @date, cause: @cause, to: @to, note: @note }
}

pub data History {
  title: Text = "",
  period: Span,  // The years that the pages account for.
  archives: List<Archive> = [],
  parishes: List<Parish> = [],
  villages: List<Village> = [],
  events: List<Event> = [],
}

// The books of a parish. A village that's in no parish has none.
pub fn History.shelf(self, parish: ParishId?) -> [Volume] {
  claim if parish is some(id) { result == @parishes[id].volumes } else { result.is_empty() }

  id = parish else return []
  @parishes[id].volumes
}

// A parish that was never a chapel has none.
pub fn History.duties(self, place: ParishId) -> [Duty] {
  if @parishes[place].chapel is some(chapel) { chapel.duties } else { [] }
}

pub fn History.parish_name(self, parish: ParishId?) -> Str {
  id = parish else return "no known parish"
  @parishes[id].name.text
}

pub spec fn History.has(self, parish: ParishId?) -> Bool {
  if parish is some(id) { Int(id) < @parishes.size } else { true }
}

pub spec fn is_within_a_life(parishes: [Parish], stay: Stay) -> Bool {
  id = stay.parish else return true
  Int(id) < parishes.size and any life in parishes[Int(id)].lives { life.contains(stay) }
}

// No village is ever in a parish before its foundation or after its end.
pub spec fn History.has_stays_within_lives(self) -> Bool {
  every village in @villages {
    every made in 0..=village.moves.size { is_within_a_life(@parishes, village.stay_after(made)) }
  }
}

// No name could mean either of two villages.
pub spec fn History.has_unambiguous_names(self) -> Bool {
  every one: VillageId, other: VillageId, key: Text {
    if Int(one) < @villages.size and Int(other) < @villages.size and one != other {
      not (@villages[one].answers_to(key) and @villages[other].answers_to(key))
    }
  }
}
