import /src/samples { section, wendale }

fn page_of(name: Str) -> Text {
  known = wendale()
  at = known.parishes.find_where(parish => parish.name.text == name) else panic("it's there")
  render(known, ParishId.at(known.parishes, at), parishes.members(known)[at]).into_text()
}

test "a parish that gained and lost villages" {
  page = page_of("Denton")
  expect section(page, "history") == [
    "Eastwick merged into Denton in 1655. United under the Commonwealth",
    "Eastwick was split from Denton in 1661, taking Eastwick. Parted again at the Restoration",
    "Coldharbour moved from Aldbury, St Peter to Denton between 1740 and 1745. Known only from the tithe books",
    "Fox Moor joined Denton at the start of 1858. Extra-parochial until then",
    "Denton and Eastwick merged into Denton with Eastwick in 1880.",
  ]
  expect section(page, "villages") == [
    "Coldharbour | between 1740 and 1745 | in 1880",
    "Denton | — | in 1880",
    "Eastwick | in 1655 | in 1661",
    "Fox Moor | at the start of 1858 | in 1880",
    "Nether Denton | — | in 1880",
  ]
}

test "a parish that was founded late" {
  page = page_of("Forest Church")
  expect section(page, "history") == ["Forest Church was founded in 1842, for Wendale Forest."]
  expect section(page, "marriages") == [
    "1550–1841 |  Not a parish in these years",
    "1842–1845 | Gap No register or copy is known",
    "1846–1900 | Original Wendale Record Office, P5/1",
  ]
  expect section(page, "volumes") == [
    "Original Wendale Record Office, P5/1 | Baptisms 1842–1900; Marriages 1846–1900; Burials 1842–1900",
  ]
  expect page.contains(`<a href="https://archives.example/wendale">`)
}
