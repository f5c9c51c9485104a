import ./samples { volume }

test "a copy fills only the years that the originals lack" {
  shelf = [
    volume(:duplicate, :baptisms, "1600-1650"),
    volume(:original, :baptisms, "1558-1642 1660-1700"),
  ]
  expect to_search(shelf, :baptisms, each(1558, 1600, 1642, 1660, 1700)) == [1]
  expect to_search(shelf, :baptisms, each(1643, 1650)) == [0]
  expect to_search(shelf, :baptisms, each(1557, 1651, 1659, 1701)).is_empty()
}

test "originals that overlap are both listed" {
  shelf = [volume(:original, :burials, "1600-1650"), volume(:original, :burials, "1650-1700")]
  expect to_search(shelf, :burials, 1650) == [0, 1]
}

test "an original of another kind doesn't hide a copy" {
  shelf = [volume(:original, :burials, "1600-1700"), volume(:duplicate, :marriages, "1600-1700")]
  expect to_search(shelf, :marriages, 1650) == [1]
  expect to_search(shelf, :baptisms, 1650).is_empty()
}
