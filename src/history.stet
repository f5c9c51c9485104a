// What's known of a district: its parishes, their books, and its villages.
import ./villages { Village }

pub type ParishId = index of History.parishes

pub data Parish { name: Text }

pub data History { parishes: List<Parish> = [], villages: List<Village> = [] }
