// What's known of a district: its parishes, their books, and its villages.
import ./names { Name }
import ./villages { Cause, Move, Village }
import ./volumes { Volume }
import ./years { Date, Span }

pub type ArchiveId = index of History.archives
pub type ParishId = index of History.parishes
pub type VillageId = index of History.villages
pub type EventId = index of History.events

pub data Archive { name: Text, website: Text? = none }

// A time when a parish existed. One that was merged away and later restored has two.
pub data Life { founded: Date? = none, ended: Date? = none }

pub data Parish {
  name: Name,
  lives: List<Life> = [],
  events: List<EventId> = [],
  volumes: List<Volume> = [],
}

// A change that the editor listed on this line, with every village that it moved.
pub data Event {
  line: Int,
  date: Date,
  cause: Cause,
  from: List<ParishId>,
  to: ParishId,
  villages: List<VillageId>,
  note: Text,
}

pub fn Event.move(self) -> Move { Move { date: @date, cause: @cause, to: @to, note: @note } }

pub data History {
  title: Text = "",
  period: Span,  // The years that the pages account for.
  archives: List<Archive> = [],
  parishes: List<Parish> = [],
  villages: List<Village> = [],
  events: List<Event> = [],
}

// The books of a parish. A village that's in no parish has none.
pub fn History.shelf(self, parish: ParishId?) -> [Volume] {
  id = parish else return []
  @parishes[id].volumes
}

pub fn History.parish_name(self, parish: ParishId?) -> Str {
  id = parish else return "no known parish"
  @parishes[id].name.text
}

pub spec fn History.has(self, parish: ParishId?) -> Bool {
  if parish is some(id) { Int(id) < @parishes.size } else { true }
}
