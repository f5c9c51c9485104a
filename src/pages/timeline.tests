import /src/chapels
import /src/history { VillageId }
import /src/reading

const century = """
  site | Dale | 1701-1800
  archive | RO | Record Office
  parish | A | U
  parish | B
  transfer | 1741-1750 | A -> B | U
  transfer | 1900 | B -> A | U
  register | A | burials 1701-1800 | RO | A/1
  duplicate | B | burials 1751-1800 | RO | B/1
  """

fn outline(bars: [Bar]) -> List<Text> {
  bars.map(bar => "{bar.years.label()} {bar.class} {bar.top}+{bar.height}")
}

test "a stay is pale in its doubtful years, and isn't drawn outside the period" {
  known = reading.parse(century)
  drawn = spells.of(known.villages[0]).map(spell => outline(stay_bars(known.period, "", spell, 0)))
  expect drawn[0] == ["1701–1750 possible 0+18", "1701–1740 certain 0+18"]
  expect drawn[1] == ["1741–1800 possible 0+18", "1751–1800 certain 0+18"]
  expect drawn[2].is_empty()
}

test "a bar is divided between the parishes of its doubtful years" {
  known = reading.parse(century)
  bars = record_bars(known, coverage.village_rows(known, known.villages[0], :burials), 0)
  expect outline(bars) == [
    "1701–1740 original 0+18",
    "1741–1750 original 0+9",
    "1741–1750 gap 9+9",
    "1751–1800 duplicate 0+18",
  ]
  expect bars[3].draw(known.period).text().contains(`x="50.000%" width="50.000%"`)
}

test "any period has a few ticks" (period: Span) {
  expect 1 <= ticks(period).size <= max_ticks and ticks(period).all(year => period.has(year))
}

test "chapels are drawn above the parishes, whose bars stay as they were" {
  known = reading.parse(
    "{century}\nchapel | D | U | burials 1741-1760\nchapel | C | U | burials 1751-1760"
  )
  village = VillageId.at(known.villages, 0)
  rows = chapels.village_table(known, village, chapels.by_village(known)[0], :burials)
  expect Lane.records(:burials, rows).headroom() == 18
  expect record_bars(known, rows, 18).map(bar => "{outline([bar])[0]} {bar.tooltip}") == [
    "1701–1740 original 18+18 A, A/1",
    "1741–1750 gap 9+9 D (chapel), gap",
    "1741–1750 original 18+9 A, A/1",
    "1741–1750 gap 27+9 B, gap",
    "1751–1760 gap 0+9 C (chapel), gap",
    "1751–1760 gap 9+9 D (chapel), gap",
    "1751–1760 duplicate 18+18 B, B/1",
    "1761–1800 duplicate 18+18 B, B/1",
  ]
}
