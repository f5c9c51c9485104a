import ./history { Parish }
import ./samples { name, parish, span, transfer, volume }
import ./villages { Move, Village }

fn two_parishes() -> History {
  History {
    period: span("1600-1800"),
    parishes: [
      Parish {
        name: name("A"),
        volumes: [
          volume(:original, :baptisms, "1550-1640 1660-1850"),
          volume(:duplicate, :baptisms, "1620-1650"),
        ],
      },
      Parish { name: name("B"), volumes: [volume(:original, :baptisms, "1743-1850")] },
    ],
  }
}

// The baptisms of a village, with a line for each row.
fn advice(first_parish: ParishId?, moves: [Move]) -> List<Text> {
  known = two_parishes()
  var village = Village(name("Upton"), first_parish)
  for move in moves { expect village.add_move(move) }
  village_rows(known, village, :baptisms).map(row => {
    var line = row.years.label()
    for source in row.sources {
      line += if source.place is some(id) {
        " {known.parish_name(id)}{source.volumes}"
      } else {
        " none"
      }
    }

    line
  })
}

test "the rows go from original to copy to gap and back" {
  expect advice(parish(0), [])
    == ["1600–1640 A[0]", "1641–1650 A[1]", "1651–1659 A[]", "1660–1800 A[0]"]
}

test "each parish has its own volumes and gaps in the doubtful years" {
  expect advice(parish(0), [transfer("1740-1745", 1)])[3..]
    == ["1660–1739 A[0]", "1740–1742 A[0] B[]", "1743–1745 A[0] B[0]", "1746–1800 B[0]"]
}

test "years in no parish are a gap" {
  expect advice(none, [transfer("1750", 1)])
    == ["1600–1749 none", "1750 none B[0]", "1751–1800 B[0]"]
}

test "a parish that a village left and came back to is listed once" {
  expect advice(parish(1), [transfer("1750", 0), transfer("1750", 1)])[2] == "1750 B[0] A[0]"
}

test "moves outside the period only decide where the village is" {
  expect advice(parish(0), [transfer("1200", 1), transfer("9999", 0)])
    == ["1600–1742 B[]", "1743–1800 B[0]"]
}
