import ./samples { name, parish, transfer }

fn Village.parishes_in(self, year: Int) -> List<Int> {
  @stays().filter(stay => stay.covers(year)).filter_map(stay => stay.parish.map(id => Int(id)))
}

test "a village is in both parishes while a date is in doubt" {
  var village = Village(name("Upton"), parish(0))
  expect village.add_move(transfer("1740-1745", 1))
  expect village.add_move(transfer("start of 1800", 2))

  expect village.parishes_in(each(1, 1739)) == [0]
  expect village.parishes_in(each(1740..1746)) == [0, 1]
  expect village.parishes_in(each(1746, 1799)) == [1]
  expect village.parishes_in(each(1800, 9999)) == [2]
}

test "two doubtful moves that overlap give three parishes" {
  var village = Village(name("Upton"), parish(0))
  expect village.add_move(transfer("1740-1750", 1))
  expect village.add_move(transfer("1745-1755", 2))
  expect village.parishes_in(each(1745, 1750)) == [0, 1, 2]
}

test "a move inside the doubtful years of the last one is refused" {
  var village = Village(name("Upton"), parish(0))
  expect village.add_move(transfer("1740-1760", 1))
  expect not village.add_move(transfer("1750", 2))
  expect village.last_parish() == parish(1)
}
