// What a table is made from: the years for which each place's books are the ones to search.
import ./history { ParishId }
import ./villages { Village, may_be_in }
import ./years { Span, Year, all_years, includes }

// The place is a parish or a chapel, or none for a village's years in no known parish. Unlike a
// stay, a term doesn't say which of its years are doubtful.
pub data Term { place: ParishId?, years: Span }

pub spec fn has_term(terms: [Term], place: ParishId?, year: Int) -> Bool {
  any term in terms { term.place == place and term.years.has(year) }
}

// The years that the village may have spent in each parish.
pub fn of_village(village: Village) -> List<Term> {
  claim every parish: ParishId?, year: Year {
    has_term(result, parish, year) == may_be_in(village.stays(), parish, year)
  }

  village.stays()
    .filter_map(stay => Term { place: stay.parish, years: try stay.possible_years(all_years) })
}

pub fn of_place(place: ParishId, spans: [Span]) -> List<Term> {
  claim every term in result { term.place == place }
  claim every year: Year { has_term(result, place, year) == includes(spans, year) }

  spans.map(span => Term { place, years: span })
}

// The last year, up to `limit`, that's in the term just if `from` is.
pub fn Term.steady_until(self, from: Year, limit: Year) -> Year {
  require from <= limit
  claim from <= result <= limit
  claim every year in from..=result { @years.has(year) == @years.has(from) }

  if from < @years.first { return min(@years.first - 1, limit) }
  if from <= @years.last { min(@years.last, limit) } else { limit }
}
