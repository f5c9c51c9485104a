// What's known of a district: its parishes, their books, and its villages.
import ./villages { Village }
import ./volumes { Volume }
import ./years { Span }

pub type ArchiveId = index of History.archives
pub type ParishId = index of History.parishes

pub data Archive { name: Text, website: Text? = none }

pub data Parish { name: Text, volumes: List<Volume> = [] }

pub data History {
  period: Span,  // The years that the pages account for.
  archives: List<Archive> = [],
  parishes: List<Parish> = [],
  villages: List<Village> = [],
}

// The books of a parish. A village that's in no parish has none.
pub fn History.shelf(self, parish: ParishId?) -> [Volume] {
  id = parish else return []
  @parishes[id].volumes
}

pub spec fn History.has(self, parish: ParishId?) -> Bool {
  if parish is some(id) { Int(id) < @parishes.size } else { true }
}
