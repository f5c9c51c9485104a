// Finds what's allowed in a history but is often a slip, and would then show readers a false gap.
import ./chapels
import ./history { History, ParishId }
import ./parishes
import ./terms { Term }
import ./volumes { Kind, Volume }

// A kind and year of the volume that its place didn't keep. `kept` has the terms for each kind.
fn stray_year(volume: Volume, kept: [List<Term>]) -> (Kind, Int)? {
  for section in volume.sections {
    for year in section.years.first..=section.years.last {
      if not kept[Int(section.kind)].any(term => term.years.has(year)) {
        return (section.kind, year)
      }
    }
  }

  none
}

pub fn find(history: History) -> List<Text> {
  var found = List<Text>()
  for id: ParishId, parish in history.parishes {
    // A misspelled name after a merger's arrow founds a parish like this.
    if parish.volumes.is_empty() { found.push("no volume is listed for {parish.name.text}") }

    // The editor may have forgotten a transfer.
    for village in chapels.never_served(history, id) {
      found.push("{parish.name.text} never serves {history.villages[village].name.text}")
    }

    kept = Kind.all.map(kind => parishes.terms_kept(history, id, kind))
    for volume in parish.volumes {
      (kind, year) = stray_year(volume, kept) else continue
      why = if parish.chapel is none {
        "wasn't a parish"
      } else {
        "neither recorded {kind.name} as a chapel nor was a parish"
      }

      found.push(
        "{volume.reference} has years, such as {year}, when {parish.name.text} {why}, so no village is sent to it for those"
      )
    }
  }

  found
}
