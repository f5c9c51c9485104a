import ./samples { name, span }

// Plays these changes on parish A, which has the villages U and V, parish B, which has W, and the
// village X, which is in no parish.
fn play(lines: [Str]) -> History {
  var chronicle = Chronicle("Dale", span("1600-1900"))
  chronicle.add_ancient_parish(name("A"), [name("U"), name("V")])
  chronicle.add_ancient_parish(name("B"), [name("W")])
  chronicle.add_village(name("X"), none)
  for at, line in lines {
    some(:change(change)) = statements.parse(line) else panic("that's a change")
    chronicle.apply(at + 1, change)
  }

  chronicle.history
}

// Each village with the parishes that it has been in.
fn paths(lines: [Str]) -> Text {
  played = play(lines)
  played.villages
    .map(village => {
      parishes = village.stays().filter_map(stay => stay.parish)
      "{village.name.text}:{parishes.map(id => played.parish_name(id)).join("")}"
    })
    .join(" ")
}

fn mistake(lines: [Str]) -> Text {
  _ = play(lines) catch e { return e.message }
  panic("that's a mistake")
}

test "each kind of change moves just its own villages" {
  expect paths(["found | 1700 | C | X"]) == "U:A V:A W:B X:C"
  expect paths(["split | 1700 | A -> C | V"]) == "U:A V:AC W:B X:"
  expect paths(["merge | 1700 | A; B -> C"]) == "U:AC V:AC W:BC X:"
  expect paths([each("merge | 1700 | A -> B", "merge | 1700 | A; B -> B")]) == "U:AB V:AB W:B X:"
  expect paths(["transfer | 1700 | A -> B | U", "transfer | 1700 | -> A | X"]) == "U:AB V:A W:B X:A"
}

test "a merger takes the villages that the parish has by then" {
  expect paths([
    "transfer | 1700 | B -> A | W",
    "transfer | 1710 | A -> B | U",
    "merge | 1720 | A -> C",
  ]) == "U:AB V:AC W:BAC X:"
}

test "a split can restore a parish that was merged away" {
  lines: [Str] = ["merge | 1650 | B -> A", "split | 1660 | A -> B | W"]
  expect paths(lines) == "U:A V:A W:BAB X:"
  expect play(lines).parishes.map(parish => parish.lives.size) == [1, 2]
}

test "a change that couldn't have happened is refused" {
  expect mistake(["transfer | 1700 | B -> A | U"]) == "U is in A by then, not in B"
  expect mistake(["found | 1700 | C | U"])
    == "U is in A by then, so it has to leave by a split or a transfer"
  expect mistake(["transfer | 1700 | A -> B | Z"])
    == "no parish or village line lists a village called Z"
  expect mistake(["transfer | 1700 | A -> C | U"]) == "no parish called C has been founded by then"
  expect mistake(["transfer | 1700 | A -> A | U"]) == "a transfer needs two different parishes"
  expect mistake(["split | 1700 | A -> B | U"]) == "there's already a parish called B"
  expect mistake(["merge | 1700 | A -> A"]) == "A can't merge with itself"
  expect mistake([
    "merge | 1700 | B -> C",
    each("transfer | 1710 | A -> B | U", "merge | 1710 | A -> B"),
  ]) == "B has been merged away by then, on line 1"
}

test "a change can't lie inside the doubtful years of one that it depends on" {
  (first, second) = each(
    ("transfer | 1700-1760 | A -> B | U", "transfer | 1750 | B -> A | U"),
    ("transfer | 1700-1760 | A -> B | U", "split | 1750 | B -> C | U"),
    ("split | 1700-1760 | B -> C | W", "merge | 1750 | C -> D"),
    ("merge | 1700-1760 | B -> A", "merge | 1750 | A -> C"),
    ("split | 1700-1760 | B -> C | W", "merge | 1750 | A; B -> D"),
    ("found | 1700-1760 | C", "transfer | 1750 | A -> C | U"),
    ("merge | 1700-1760 | B -> A", "found | 1750 | B"),
  )
  expect mistake([first, second])
    .starts_with("this has to follow the change on line 1, which may be as late as 1760")
}

test "a change can lie inside the doubtful years of one that it doesn't depend on" {
  expect paths(["transfer | 1700-1760 | A -> B | U", "split | 1750 | A -> C | V"])
    == "U:AB V:AC W:B X:"
}

const doubtful_transfer = "transfer | 1700-1760 | A -> B | U"

test "a merger inside a transfer allows no other clash with the transfer" {
  (merger, clash) = each(
    ("merge | 1720 | B -> C", "transfer | 1750 | C -> A | U"),
    ("merge | 1720 | B -> C", "split | 1750 | C -> D | U"),
    ("merge | 1720 | A -> C", "transfer | 1750 | B -> C | U"),
    ("merge | 1720 | A -> C", "found | 1750 | A"),
  )
  expect mistake([doubtful_transfer, merger, clash])
    .starts_with("this has to follow the change on line 1, which may be as late as 1760")
}

test "one side's mergers have to follow each other, but not the other side's" {
  wide = "merge | 1720-1740 | A -> C"
  expect paths([doubtful_transfer, wide, "merge | 1730 | B -> D"]) == "U:ACBD V:AC W:BD X:"
  expect paths([doubtful_transfer, "merge | 1720-1740 | B -> D", "merge | 1730 | A -> C"])
    == "U:ACBD V:AC W:BD X:"
  expect mistake([doubtful_transfer, wide, "merge | 1730 | C -> D"])
    .starts_with("this has to follow the change on line 2, which may be as late as 1740")
}

test "a merger on the new side needn't follow the move that brought the village to the old side" {
  expect paths([
    "split | 1690-1740 | A -> C | U",
    "transfer | 1700-1760 | C -> B | U",
    "merge | 1720 | B -> D",
  ]) == "U:ACBD V:A W:BD X:"
  expect paths([
    "found | 1600 | C",
    "merge | 1601-1602 | A -> C",
    "transfer | 1601-1602 | C -> B | U",
    "merge | start of 1602 | B -> C",
  ]) == "U:ACBC V:AC W:BC X:"
}

test "the old side goes on through a chain of mergers that end late" {
  expect paths([doubtful_transfer, "merge | 1710-1780 | A -> C", "merge | 1760-1790 | C -> D"])
    == "U:ACDB V:ACD W:B X:"
  expect paths([doubtful_transfer, "merge | 1710-1780 | A -> C", "merge | 1761-1790 | C -> D"])
    == "U:ACB V:ACD W:B X:"
}

test "the old side isn't followed into a later life of its parish" {
  (ended, later) = ("merge | 1700-1760 | A -> C", "merge | 1720-1780 | A -> D")
  expect paths([doubtful_transfer, ended, "found | {each(1700, 1710)}-1760 | A", later])
    == "U:AB V:AC W:B X:"
  expect paths([ended, "split | 1700-1760 | C -> A | U", doubtful_transfer, later])
    == "U:ACADB V:AC W:B X:"
}

test "the old side of a split isn't followed" {
  expect paths(["split | 1700-1760 | A -> C | U", "merge | 1710-1780 | A -> D"])
    == "U:AC V:AD W:B X:"
}

test "a clash names the village's own move, and not a merger of that date on its old side" {
  expect mistake([
    "found | 1600 | C",
    doubtful_transfer,
    "merge | 1710-1780 | B -> C",
    "merge | 1710-1780 | A -> C",
    "split | 1770 | C -> D | U",
  ]).starts_with("this has to follow the change on line 3,")
}

test "after the transfer, changes find the village only on its new side" {
  merger = "merge | 1750 | A -> C"
  expect paths([doubtful_transfer, merger, "merge | 1770 | C -> D"]) == "U:ACB V:ACD W:B X:"
  expect paths([doubtful_transfer, merger, "split | 1770 | B -> D | U"]) == "U:ACBD V:AC W:B X:"
  expect mistake([doubtful_transfer, merger, "transfer | 1770 | C -> B | U"])
    == "U is in B by then, not in C"
}
