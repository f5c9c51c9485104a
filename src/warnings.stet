// Finds what's allowed in a history but is often a slip, and would then show readers a false gap.
import ./history { History, ParishId }
import ./parishes
import ./villages { Stay }
import ./volumes { Volume }

// A year of the volume in which its parish didn't exist.
fn stray_year(volume: Volume, lifetimes: [Stay]) -> Int? {
  for section in volume.sections {
    for year in section.years.first..=section.years.last {
      if not lifetimes.any(life => life.covers(year)) { return year }
    }
  }

  none
}

pub fn find(history: History) -> List<Text> {
  var found = List<Text>()
  for id: ParishId, parish in history.parishes {
    // A misspelled name after a merger's arrow founds a parish like this.
    if parish.volumes.is_empty() { found.push("no volume is listed for {parish.name.text}") }

    lifetimes = parishes.lifetimes(history, id)
    for volume in parish.volumes {
      year = stray_year(volume, lifetimes) else continue
      found.push(
        "{volume.reference} has years, such as {year}, when {parish.name.text} wasn't a parish, so no village is sent to it for those"
      )
    }
  }

  found
}
