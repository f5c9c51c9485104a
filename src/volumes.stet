// A parish's surviving books, and which of them to search for a year.
import ./history { ArchiveId }
import ./years { Span, Year }

pub table Kind | title: Str {
  baptisms     | "Baptisms"
  marriages    | "Marriages"
  burials      | "Burials"
}

pub table Form | title: Str {
  original     | "Original"
  duplicate    | "Copy"
}

// An unbroken run of one kind of record in a volume.
pub data Section { kind: Kind, years: Span }

pub data Volume {
  form: Form,
  sections: List<Section>,
  archive: ArchiveId,
  reference: Text,
  note: Text = "",
}

pub fn Volume.covers(self, kind: Kind, year: Int) -> Bool {
  claim result == records(self, kind, year)

  @sections.any(section => section.kind == kind and section.years.has(year))
}

pub spec fn records(volume: Volume, kind: Kind, year: Int) -> Bool {
  any section in volume.sections {
    section.kind == kind and section.years.first <= year <= section.years.last
  }
}

// Every original that has the year is worth searching, and a copy only if there's no such original.
pub spec fn is_worth_searching(shelf: [Volume], at: Int, kind: Kind, year: Int) -> Bool {
  0 <= at < shelf.size
    and records(shelf[at], kind, year)
    and (shelf[at].form == :original
      or not any other in shelf { other.form == :original and records(other, kind, year) })
}

// Returns the positions on the shelf of the volumes to search. There are none for a gap.
pub fn to_search(shelf: [Volume], kind: Kind, year: Int) -> List<Int> {
  claim every at: Int { result.has(at) == is_worth_searching(shelf, at, kind, year) }

  // Nobody is told of a gap where a book survives.
  claim result.is_empty() == not any volume in shelf { records(volume, kind, year) }

  has_original = shelf.any(volume => volume.form == :original and volume.covers(kind, year))
  form: Form = if has_original { :original } else { :duplicate }
  var found = List<Int>()
  for at, volume in shelf {
    if volume.form == form and volume.covers(kind, year) { found.push(at) }
  }

  found
}

fn Volume.steady_until(self, kind: Kind, from: Year, limit: Year) -> Year {
  require from <= limit
  claim from <= result <= limit
  claim every year in from..=result { records(self, kind, year) == records(self, kind, from) }

  var last = limit
  for section in @sections {
    if section.kind != kind or section.years.last < from { continue }
    last = min(
      last,
      if from < section.years.first { section.years.first - 1 } else { section.years.last },
    )
  }

  last
}

// A year, up to `limit`, until which no volume begins or ends for this kind of record.
pub fn steady_until(shelf: [Volume], kind: Kind, from: Year, limit: Year) -> Year {
  require from <= limit
  claim from <= result <= limit
  claim every volume in shelf {
    every year in from..=result { records(volume, kind, year) == records(volume, kind, from) }
  }

  var last = limit
  for volume in shelf { last = volume.steady_until(kind, from, last) }

  last
}
