// Draws the lines of histories, and writes one history in different ways.
import random
import ./lines {
  Alias, Book, Change, Duty, ParishPick, Run, Verb, VillagePick, book_lines, nowhere, opening,
  parish_names, village_names,
}
import ./model { Model }

pub const doubtful_years = [0, 1, 4, 9]

pub type DoubtPick = Int where 0 <= it < 4
pub type Wait = Int where 1 <= it <= 3

// A step's date, as it compares with the one before. A wider one begins in the same year.
pub type Timing = same | wider | later(Wait, DoubtPick)

// A step changes one village or its parish, along with some others. A careful step leaves out those
// others that can't take part, or few steps would be possible.
pub data Step {
  verb: Verb,
  timing: Timing,
  village: VillagePick,
  parish: ParishPick,
  others: [Bool; 6],
  is_careful: Bool,
}

pub fn change_for(model: Model, step: Step, first: Int, last: Int) -> Change {
  home = model.homes[step.village]
  var from: List<Text> = [home], villages = List<Int>()
  if step.verb is :merge {
    from.retain(parish => parish != nowhere)
    for at, parish in parish_names {
      if step.others[at] and (model.open.has(parish) or not step.is_careful) {
        _ = from.push_unique(parish)
      }
    }
  } else {
    if step.verb is :found { from = [nowhere] }
    villages.push(step.village)
    for other, is_named in step.others {
      if is_named { _ = villages.push_unique(other) }
    }

    if step.is_careful { villages.retain(village => model.homes[village] == from[0]) }
  }

  to = parish_names[step.parish]
  Change { verb: step.verb, first, last, from, to, villages, note: "Deed {model.changes.size}" }
}

pub fn random_step(edit rng: random.Rng) -> Step {
  var others = [false; 6]
  for edit is_named in others { is_named = rng.below(2) == 0 }
  Step {
    verb: Verb.all[rng.below(4)],
    timing: match rng.below(8) {
      0..=3 => :same
      4 => :wider
      else => :later(1 + rng.below(3), rng.below(4))
    },
    village: rng.below(6),
    parish: rng.below(5),
    others,
    is_careful: rng.below(8) > 0,
  }
}

// Transfers with many doubtful years, and mergers and other changes with few.
pub fn crowded_step(edit rng: random.Rng) -> Step {
  step = random_step(edit rng)
  match rng.below(6) {
    0 | 1 => Step { ..step, verb: :transfer, timing: :later(1, 3) }
    2 | 3 => Step { ..step, verb: :merge, timing: :later(1, rng.below(3)), others: [false; 6] }
    4 => Step { ..step, verb: :merge, timing: :later(1, rng.below(3)) }
    else => step
  }
}

fn random_run(edit rng: random.Rng) -> Run {
  Run { kind: rng.below(3), start: rng.below(23), length: rng.below(12) }
}

pub fn random_book(edit rng: random.Rng) -> Book {
  runs = [random_run(edit rng), random_run(edit rng)]
  Book { parish: rng.below(5), is_copy: rng.below(2) == 0, runs }
}

pub fn random_duty(edit rng: random.Rng) -> Duty {
  Step { parish, village, others, is_careful, .. } = random_step(edit rng)
  runs = [random_run(edit rng), random_run(edit rng)]
  Duty { chapel: parish, first: village, others, runs, is_careful }
}

pub fn random_alias(edit rng: random.Rng) -> Alias {
  Alias {
    first: rng.below(14),
    others: [rng.below(14), 6 + rng.below(8)],
    is_lower: rng.below(2) == 0,
    is_careful: rng.below(8) > 0,
  }
}

// The history with its lines mixed up. Books keep their order, and so do alias lines and the
// changes of one date.
pub fn shuffled_text(model: Model, books: [Book], seed: Int) -> Text {
  dates = model.changes.chunks_by(change => (change.first, change.last))
  var piles = dates.map(changes => changes.map(change => change.line()))
  piles.push(book_lines(books))
  piles.push(model.aliases.map(alias => alias.line()))
  for line in opening + model.duties.map(duty => duty.line()) { piles.push([line]) }

  var draws = List<Int>(), rng = random.new(seed)
  for at, pile in piles { draws.grow_by(pile.size, at) }
  rng.shuffle(edit draws)
  draws.map(at => piles[at].remove(0)).join("\n")
}

// The line with each village that it lists under any one of its names.
pub fn respelled(model: Model, line: Str, edit rng: random.Rng) -> Text {
  var fields: List<Text> = line.split_text(" | ").map(field => "{field}")
  at = match fields[0] {
    "found" | "split" | "transfer" => 3
    "chapel" => 2
    else => return line
  }

  var listed = List<Text>()
  for name in fields[at].split_text("; ") {
    village = village_names.find(name) else continue
    choices = [village_names[village]] + model.other_names(village)
    listed.push(choices[rng.below(choices.size)])
  }

  fields[at] = listed.join("; ")
  fields.join(" | ")
}
