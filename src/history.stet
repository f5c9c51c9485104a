// What's known of a district: its parishes, their books, and its villages.
import ./villages { Village }
import ./volumes { Volume }

pub type ArchiveId = index of History.archives
pub type ParishId = index of History.parishes

pub data Archive { name: Text, website: Text? = none }

pub data Parish { name: Text, volumes: List<Volume> = [] }

pub data History {
  archives: List<Archive> = [],
  parishes: List<Parish> = [],
  villages: List<Village> = [],
}
