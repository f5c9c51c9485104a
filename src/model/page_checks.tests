// Checks that the text of the finished pages, and of the warnings, says what the model does.
import /src/scraping { Lane, by_year, named_in, section, section_if_any }
import ./lines {
  Book, Change, Run, first_year, kinds, last_year, nowhere, parish_names, run_years, village_names,
}
import ./model { Model, Stay, cited }

const titles: List<Text> = ["Baptisms", "Marriages", "Burials"]

fn in_words(items: [Text]) -> Text {
  if items.size < 2 { return items.join("") }
  "{items[..items.size - 1].join(", ")} and {items[items.size - 1]}"
}

// The change as a parish's History list tells it.
fn Change.sentence(self) -> Text {
  moved = in_words(@villages.map(village => village_names[village]))
  told = match @verb {
    :found if moved == "" => "{@to} was founded {@when()}"
    :found => "{@to} was founded {@when()}, for {moved}"
    :split => "{@to} was split from {@from[0]} {@when()}, taking {moved}"
    :merge => "{in_words(@ended())} merged into {@to} {@when()}"
    :transfer if @from[0] == nowhere => "{moved} joined {@to} {@when()}"
    :transfer => "{moved} moved from {@from[0]} to {@to} {@when()}"
  }

  "{told}. {@note}"
}

fn Stay.dates(self) -> Text { "{@joined?.when() else "—"} | {@left?.when() else "—"}" }

fn Stay.reason(self) -> Text {
  change = @joined else return "Earliest known"
  "{change.verb.reason} {change.note}"
}

// The years that pass the test, as in "1601–1603, 1610".
fn years_where(passes: fn(Int) -> Bool) -> Text {
  runs = run_years.split_where(year => not passes(year)).filter(run => not run.is_empty())
  runs
    .map(run => if run.size == 1 { "{run[0]}" } else { "{run[0]}–{run[run.size - 1]}" })
    .join(", ")
}

fn citation(books: [Book], at: Int) -> Text {
  if books[at].is_copy { "Copy Office, R{at}" } else { "Original Office, R{at}" }
}

fn Run.label(self) -> Text {
  if @length == 0 { "{1600 + @start}" } else { "{1600 + @start}–{1600 + @start + @length}" }
}

// The book's years, as its parish's list of volumes gives them.
fn Book.contents(self) -> Text {
  runs = @runs.sorted_by(run => run.kind)
  runs
    .chunks_by(run => run.kind)
    .map(same => "{titles[same[0].kind]} {same.map(run => run.label()).join(", ")}")
    .join("; ")
}

fn advice(books: [Book], parish: Str, kind: Int, year: Int) -> Text {
  if parish == nowhere { return "Gap Try the neighbouring parishes" }
  found = cited(books, parish, kind, year)
  if found.is_empty() { return "Gap No register or copy is known" }
  found.map(at => citation(books, at)).join("")
}

fn lane_label(parish: Str) -> Text {
  if parish == nowhere { "no known parish" } else { parish }
}

// The same advice as a bar's class and tooltip.
fn advice_bar(books: [Book], parish: Str, kind: Int, year: Int, mark: Str = "") -> Text {
  found = cited(books, parish, kind, year)
  if found.is_empty() { return "gap {lane_label(parish)}{mark}, gap" }
  class = if books[found[0]].is_copy { "duplicate" } else { "original" }
  "{class} {parish}{mark}, {found.map(at => "R{at}").join(", ")}"
}

// The class and tooltip of each of a stay's bars in one of its years, from the bottom one up.
fn stay_bars(label: Str, is_certain: Bool) -> List<Text> {
  pale = "possible {label}, with the doubtful years"
  if is_certain { [pale, "certain {label}"] } else { [pale] }
}

fn Stay.bars(self, label: Str, year: Int) -> List<Text> {
  if not @has(year) { return [] }
  stay_bars(label, (@joined?.last else 0) < year < (@left?.first else 9999))
}

fn Stay.is_drawn(self) -> Bool {
  any year in first_year..=last_year { not @bars("", year).is_empty() }
}

fn drawn_in(lane: Lane, year: Int) -> List<Text> {
  lane.bars_in(year).map(bar => "{bar.class} {bar.tooltip}")
}

// In each year that the village may be in the parish, the page lists and draws that once, under
// this name. It's certain if there's no other parish.
fn check_shown_once(
  model: Model,
  village: Int,
  parish: Text,
  name: Str,
  lines: [Text],
  lanes: [Lane],
) {
  label = lane_label(name)
  for year in first_year..=last_year {
    possible = model.parishes_of(village, year)
    listed = lines.count(line => named_in([line], year).has(name))
    drawn = lanes.filter(lane => lane.label == label).flat_map(lane => drawn_in(lane, year))
    if possible.has(parish) {
      expect listed == 1 and drawn == stay_bars(label, possible.size == 1)
    } else {
      expect listed == 0 and drawn.is_empty()
    }
  }
}

// A timeline has a lane for each stay that touches the period, and then one for each kind of
// record.
fn check_timeline(
  lanes: [Lane],
  stays: [Stay],
  label: fn(Stay) -> Text,
  bars_for: fn(Int, Int) -> List<Text>,
) {
  drawn = stays.filter(stay => stay.is_drawn())
  expect lanes.size == drawn.size + kinds.size
  for at, stay in drawn {
    expect lanes[at].label == label(stay)
    for year in first_year..=last_year {
      expect drawn_in(lanes[at], year) == stay.bars(label(stay), year)
    }
  }

  for kind, lane in lanes[drawn.size..] {
    expect lane.label.lower_ascii() == kinds[kind]
    for year in first_year..=last_year {
      expect drawn_in(lane, year).sorted() == bars_for(kind, year).sorted()

      // No parish's bar hides another's.
      bars = lane.bars_in(year)
      expect bars.all(bar => bar.top > 0 and bar.height > 0)
      for at in 1..bars.size {
        expect bars[at].top == bars[at - 1].top + bars[at - 1].height
      }
    }
  }
}

pub fn check_village(model: Model, books: [Book], village: Int, text: Str) {
  others = model.other_names(village)
  expect text.cut_text("</h1>\n").1?.cut_text("<figure").0
    == if others.is_empty() { "" } else { "<p>Also written {others.join("; ")}</p>\n" }

  stay_lines = section(text, "parishes")
  var stays = model.stays_of(village), lanes = scraping.lanes(text, first_year, last_year)
  if model.has_merger_during_transfer(village_names[village]) {
    for parish in parish_names + [nowhere] {
      check_shown_once(model, village, parish, parish, stay_lines, lanes)
      lanes.retain(lane => lane.label != lane_label(parish))
    }

    stays.clear()
  } else {
    expect stay_lines == stays.map(stay => "{stay.parish} | {stay.dates()} | {stay.reason()}")
  }

  check_timeline(
    lanes,
    stays,
    stay => lane_label(stay.parish),
    (kind, year) => model.parishes_of(village, year)
        .map(parish => advice_bar(books, parish, kind, year))
      + model.chapels_of(village, kind, year)
        .map(chapel => advice_bar(books, chapel, kind, year, " (chapel)")),
  )

  for year in first_year..=last_year {
    expect named_in(stay_lines, year) == Set.of(model.parishes_of(village, year))
  }

  for kind, kind_name in kinds {
    said = by_year(text, kind_name)
    expect said.size == last_year - first_year + 1
    for year in first_year..=last_year {
      chapels = model.chapels_of(village, kind, year)
      expect said[year].first_items(chapels.size)
        == chapels.map(chapel => "{chapel} (chapel) | {advice(books, chapel, kind, year)}")
      expect said[year][chapels.size..].sorted() == model.parishes_of(village, year)
        .map(parish => "{parish} | {advice(books, parish, kind, year)}")
    }

    for line in section(text, kind_name) {
      year = line.first_bytes(4).to_int() else continue
      expect line.contains("Could be in") == (model.parishes_of(village, year).size > 1)
    }
  }
}

fn check_chapel_lists(model: Model, place: Text, text: Str) {
  var served = List<Text>(), standing = List<Text>()
  for village, name in village_names {
    var parts = List<Text>()
    for kind, title in titles {
      years = years_where(year => model.serves(place, village, kind, year))
      if years != "" { parts.push("{title} {years}") }
    }

    if not parts.is_empty() { served.push("{name} | {parts.join("; ")}") }
  }

  for chapel in parish_names {
    home = model.home_of(chapel) else continue
    years = years_where(
      year => (any kind in 0..kinds.size { model.records(chapel, kind, year) })
        and model.parishes_of(home, year).has(place)
    )
    if years != "" and chapel != place { standing.push("{chapel} | {years}") }
  }

  expect section_if_any(text, "served") == served and section_if_any(text, "chapels") == standing
  for duty in model.duties {
    if duty.name() == place { expect text.contains(">{duty.note()}<") }
  }
}

pub fn check_parish(model: Model, books: [Book], parish: Text, text: Str) {
  stays = model.stays()
    .filter(stay => stay.parish == parish and not model.has_merger_during_transfer(stay.village))
  lanes = scraping.lanes(text, first_year, last_year)
  check_timeline(
    lanes.filter(lane => not model.has_merger_during_transfer(lane.label)),
    stays,
    stay => stay.village,
    (kind, year) => {
      if model.keeps(parish, kind, year) { [advice_bar(books, parish, kind, year)] } else { [] }
    },
  )

  expect text.contains(if model.knows(parish) { "<small>parish<" } else { "<small>chapel<" })
  check_chapel_lists(model, parish, text)
  expect (if model.knows(parish) { section(text, "history") } else { [] }).filter(
    line => line != "No change is known."
  ) == model.changes_to(parish).map(change => change.sentence())

  var shelf = List<Text>()
  for at, book in books {
    if parish_names[book.parish] == parish {
      shelf.push("{citation(books, at)} | {book.contents()}")
    }
  }

  if shelf.is_empty() { shelf.push("No register or copy is known.") }
  expect section(text, "volumes") == shelf

  stay_lines = (if model.knows(parish) { section(text, "villages") } else { [] }).filter(
    line => line != "No village is listed."
  )
  expect stay_lines.filter(line => not model.has_merger_during_transfer(line.cut(' ').0))
    == stays.map(stay => "{stay.village} | {stay.dates()}")
  for village, name in village_names {
    if model.has_merger_during_transfer(name) {
      check_shown_once(model, village, parish, name, stay_lines, lanes)
    }
  }

  for year in first_year..=last_year {
    named = named_in(stay_lines, year)
    for village, name in village_names {
      expect named.has(name) == model.parishes_of(village, year).has(parish)
    }

    expect named.is_empty() or model.exists(parish, year)
  }

  for kind, kind_name in kinds {
    said = by_year(text, kind_name)
    expect said.size == last_year - first_year + 1
    for year in first_year..=last_year {
      expected = if model.keeps(parish, kind, year) {
        advice(books, parish, kind, year)
      } else if model.home_of(parish) is some(home) {
        "Not kept here. See {village_names[home]}"
      } else {
        "Not a parish in these years"
      }

      expect said[year] == [expected]
    }
  }
}

pub fn index_of_villages(model: Model) -> List<Text> {
  var entries = copy village_names
  for village, name in village_names {
    entries += model.other_names(village).map(other => "{other}, see {name}")
  }

  entries.sorted_by(entry => entry.cut(',').0.lower_ascii())
}

pub fn check_warnings(model: Model, books: [Book], given: [Text]) {
  var expected = List<Text>()
  for pick, place in parish_names {
    if model.has_page(place) and not books.any(book => book.parish == pick) {
      expected.push("no volume is listed for {place}")
    }

    for village, name in village_names {
      is_named = model.duties.any(
        duty => duty.chapel == pick and (duty.first == village or duty.others[village])
      )
      is_served = any kind in 0..kinds.size {
        run_years.any(year => model.serves(place, village, kind, year))
      }

      if is_named and not is_served { expected.push("{place} never serves {name}") }
    }
  }

  for at, book in books {
    place = parish_names[book.parish]
    is_stray = book.runs.any(
      run => run_years.any(
        year => run.has(run.kind, year) and not model.keeps(place, run.kind, year)
      )
    )
    if is_stray { expected.push("R{at}") }
  }

  expect given.map(warning => "{warning.cut_text(" has years").0}").sorted() == expected.sorted()
}
