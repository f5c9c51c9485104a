// Gives the same histories to the program and to the model. The tests see only what's refused, the
// pages' text, the warnings, and the order in which the changes were played.
import random
import /src/reading
import /src/samples
import /src/scraping { section, section_if_any }
import /src/warnings
import ./generators {
  Step, change_for, crowded_step, doubtful_years, random_alias, random_book, random_duty,
  random_step, respelled, shuffled_text,
}
import ./lines {
  Alias, Book, Change, Duty, Verb, first_year, history_text, last_year, nowhere, opening,
  parish_names, run_years, village_names,
}
import ./model { Model, replay }
import ./page_checks { check_parish, check_village, check_warnings, index_of_villages }

// The changes in the order that the program chose for them, or none if it refused them.
fn chosen_order(changes: [Change]) -> List<Change>? {
  known = reading.parse(history_text(changes)) catch _ { return none }
  order = known.events.map(event => changes[event.line - opening.size - 1])
  expect order.map(change => change.line()).sorted()
    == changes.map(change => change.line()).sorted()
  expect order.map(change => (change.first, change.last)).is_sorted()
  order
}

// A change that's impossible now has to be refused, unless it fits earlier among those of its date.
fn Model.check_refused(self, change: Change) {
  expect chosen_order(@changes + [change]) is not some(order) or replay(order) is not none
}

fn Model.check_last_is_refused(self, lines: [Text]) {
  text = ([history_text(@changes)] + lines).join("\n")
  _ = reading.parse(text) catch refusal {
    expect refusal.problems.map(problem => problem.line) == [text.lines().size]
    return
  }

  panic("the line is refused")
}

// With its changes in this other order, the history is accepted and means the same.
fn Model.check_reordered(self, changes: [Change]) {
  if @depends_on_order() { return }

  order = chosen_order(changes) else panic("the history is accepted in any order")
  replayed = replay(order) else panic("the order that was chosen is possible")
  expect replayed.moves == @moves and Set.of(replayed.turns) == Set.of(@turns)
}

// Takes the steps that are possible, and checks that each of the others is refused.
fn play(steps: [Step]) -> Model {
  var model = Model {}, first = 1600, last = 1600
  for step in steps {
    match step.timing {
      :same => {}
      :wider => last += 1
      :later(wait, doubt) => {
        first += wait
        last = first + doubtful_years[doubt] - 1
      }
    }

    change = change_for(model, step, first, last)
    if model.allows(change) { model.apply(change) } else { model.check_refused(change) }
  }

  model
}

// Adds the lines that are possible, and checks that each of the others is refused by its line.
fn Model.with_chapels(take self, drawn: [Duty]) -> Model {
  var model = self
  for given in drawn {
    home = model.home_of(given.name()) else given.first
    duty = if given.is_careful { Duty { ..given, first: home } } else { given }
    clashes = run_years.any(
      year => duty.runs.any(run => run.has(run.kind, year))
        and model.is_certainly_a_parish(duty.name(), year)
    )
    if duty.first == home and not clashes {
      model.duties.push(duty)
      continue
    }

    model.check_last_is_refused((model.duties + [duty]).map(each => each.line()))
  }

  model
}

// Adds the lines that are possible, and checks that each of the others is refused by its line.
fn Model.with_aliases(take self, drawn: [Alias]) -> Model {
  var model = self
  for alias in drawn {
    village = alias.village()
    are_free = alias.others.all(pick => (model.owner_of(pick) else village) == village)
    if village < village_names.size and are_free {
      model.aliases.push(alias)
    } else {
      model.check_last_is_refused((model.aliases + [alias]).map(each => each.line()))
    }
  }

  model
}

fn Model.check_site(self, listed: [Book], seed: Int) {
  var mixed = copy @changes, rng = random.new(seed)
  rng.shuffle(edit mixed)
  @check_reordered(mixed)

  books = listed.filter(book => @has_page(parish_names[book.parish]))
  if books != listed {
    expect reading.parse(shuffled_text(self, listed, seed)) fails reading.Refusal { .. }
  }

  history = shuffled_text(self, books, seed)
  known = reading.parse(history)
  check_warnings(self, books, warnings.find(known))
  files = samples.files(known)
  scraping.check_links(files)
  if not @aliases.is_empty() {
    other_lines = history.lines().map(line => respelled(self, line, edit rng))
    expect samples.site_of(other_lines.join("\n")) == files
  }

  expect files.count(file => file.path.starts_with("villages/")) == village_names.size
  expect section(files[0].contents, "villages") == index_of_villages(self)
  expect section(files[0].contents, "parishes") == parish_names.filter(parish => @knows(parish))
  expect section_if_any(files[0].contents, "chapels")
    == parish_names.filter(name => @has_page(name) and not @knows(name))
  for village, name in village_names {
    check_village(self, books, village, scraping.village_page(files, name))
  }

  for parish in parish_names {
    found = scraping.find_page(files, "parishes", parish)
    expect (found is not none) == @has_page(parish)
    if found is some(text) { check_parish(self, books, parish, text) }
  }
}

test "the pages match the model, and just the impossible changes are refused" (
  steps: List<Step>,
  books: List<Book>,
  duties: List<Duty>,
  aliases: List<Alias>,
  seed: Int,
) {
  play(steps).with_chapels(duties).with_aliases(aliases).check_site(books, seed)
}

// Generated lists are mostly short, so this makes sure that the rarer changes are reached.
test "busy histories match the model, and have every shape of change" {
  var models = List<Model>()
  for seed in 0..60 {
    var rng = random.new(seed)
    model = play(List.filled_by(24, _ => random_step(edit rng)))
    model.check_site(List.filled_by(12, _ => random_book(edit rng)), seed)
    models.push(model)
  }

  changes = models.flat_map(model => model.changes)
  for verb in [Verb.found, :split, :transfer] {
    expect changes.count(change => change.verb == verb and change.villages.size > 1) >= 5
  }

  expect changes.count(change => change.verb is :found and change.villages.is_empty()) >= 5
  expect changes.count(change => change.ended().size > 1) >= 5
  expect changes.count(change => change.from.has(change.to)) >= 5
  expect models.count(model => model.turns.count(turn => turn.0 == "A") > 2) >= 5  // A is restored.
}

test "histories with mergers inside transfers match the model" {
  set_time_limit(120s)
  var shapes = Map<Text, Int>()
  for seed in 0..200 {
    var rng = random.new(seed)
    model = play(List.filled_by(16, _ => crowded_step(edit rng)))
    model.check_site(List.filled_by(4, _ => random_book(edit rng)), seed)
    for stay in model.stays() {
      for at, merger in model.mergers_during(stay) {
        (is_new, is_old) = (merger.is_inside(stay.joined), merger.may_be_during(stay.left))
        shapes.increment(
          if is_new and is_old { "between two" } else if is_new { "new" } else { "old" }
        )
        if is_old and not merger.is_inside(stay.left) { shapes.increment("ends late") }
        if at > 0 { shapes.increment("second") }
        if stay.left?.to == merger.to { shapes.increment("sides meet") }
      }
    }
  }

  expect shapes.size == 6 and shapes.all((_, count) => count >= 5)
}

// Counts the harder cases that a village's row has.
fn Model.count_shapes(self, village: Int, kind: Int, year: Int, edit shapes: Map<Text, Int>) {
  (chapels, parishes) = (@chapels_of(village, kind, year), @parishes_of(village, year))
  if parishes.any(parish => @serves(parish, village, kind, year)) { shapes.increment("both ways") }
  if chapels.size > 1 { shapes.increment("several") }
  for chapel in chapels {
    if @home_of(chapel) == village { continue }
    if parishes.size > 1 { shapes.increment("doubtful") }
    if parishes == [nowhere] { shapes.increment("no parish") }
    if @exists(chapel, year) { shapes.increment("may be another's parish") }
    if @has_merger_during_transfer(village_names[village]) { shapes.increment("merger inside") }
  }
}

test "histories with chapels match the model" {
  set_time_limit(120s)
  var shapes = Map<Text, Int>()
  for seed in 0..100 {
    var rng = random.new(seed)
    steps = List.filled_by(16, _ => if seed % 2 == 0 {
      crowded_step(edit rng)
    } else {
      random_step(edit rng)
    })

    model = play(steps).with_chapels(List.filled_by(12, _ => random_duty(edit rng)))
    model.check_site(List.filled_by(12, _ => random_book(edit rng)), seed)
    for village in 0..village_names.size {
      for year in first_year..=last_year { model.count_shapes(village, 0, year, edit shapes) }
    }
  }

  expect shapes.size == 6 and shapes.all((_, count) => count >= 5)
}

test "histories with other names match the model, whichever names their lines use" {
  set_time_limit(120s)
  var keywords = Map<Text, Int>()
  for seed in 0..60 {
    var rng = random.new(seed)
    model = play(List.filled_by(24, _ => random_step(edit rng)))
      .with_chapels(List.filled_by(6, _ => random_duty(edit rng)))
      .with_aliases(List.filled_by(16, _ => random_alias(edit rng)))
    model.check_site(List.filled_by(4, _ => random_book(edit rng)), seed)
    for line in shuffled_text(model, [], seed).lines() {
      if respelled(model, line, edit rng) != line { keywords.increment(line.cut(' ').0) }
    }
  }

  expect keywords.size == 4 and keywords.all((_, count) => count >= 5)
}

test "any two simple mergers during a transfer match the model, however their dates lie" {
  set_time_limit(120s)
  transfer = Change {
    verb: :transfer,
    first: 1605,
    last: 1609,
    from: ["A"],
    to: "B",
    villages: [0],
    note: "Deed",
  }

  var model = Model {}, first = transfer.first, last = transfer.last
  model.apply(transfer)
  for _ in 0..2 {
    begins = each(first..=1610)
    last = each((if begins == first { max(last, begins - 1) } else { begins - 1 })..=1610)
    first = begins
    (from, to) = each(("A", "B"), ("A", "C"), ("B", "A"), ("B", "C"), ("B", "D"), ("C", "D"))
    merger = Change { verb: :merge, first, last, from: [from], to, villages: [], note: "Deed" }
    if not model.allows(merger) { return model.check_refused(merger) }
    model.apply(merger)
  }

  model.check_site([], 0)
}

test "any three changes of one date may come in any order" {
  var steps = List<Step>()
  for verb in Verb.all {
    for village in 0..4 {
      for parish in 0..4 {
        steps.push(Step {
          verb,
          timing: :same,
          village,
          parish,
          others: [false; 6],
          is_careful: true,
        })
      }
    }
  }

  var models: List<Model> = [Model {}]
  for _ in 0..3 {
    models = models.flat_map(model => {
      changes = Set.of(steps.map(step => change_for(model, step, 1610, 1610))).keys()
      changes.filter_map(change => replay(model.changes + [change]))
    })
  }

  expect models.count(model => not model.depends_on_order()) > 1000
  for model in models {
    for order in [[0, 2, 1], [1, 0, 2], [1, 2, 0], [2, 0, 1], [2, 1, 0]] {
      model.check_reordered(order.map(at => model.changes[at]))
    }
  }
}
