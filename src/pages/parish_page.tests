import /src/samples { site_of, wendale_file }
import /src/scraping { parish_page, section }

test "a parish that gained and lost villages" {
  page = parish_page(site_of(wendale_file), "Denton")
  expect section(page, "history") == [
    "Eastwick merged into Denton in 1655. United under the Commonwealth",
    "Eastwick was split from Denton in 1661, taking Eastwick. Parted again at the Restoration",
    "Coldharbour moved from Aldbury, St Peter to Denton between 1740 and 1745. Known only from the tithe books",
    "Fox Moor joined Denton at the start of 1858. Extra-parochial until then",
    "Denton and Eastwick merged into Denton with Eastwick in 1880.",
  ]
  expect section(page, "villages") == [
    "Coldharbour | between 1740 and 1745 | in 1880",
    "Denton | — | in 1880",
    "Eastwick | in 1655 | in 1661",
    "Fox Moor | at the start of 1858 | in 1880",
    "Nether Denton | — | in 1880",
  ]
}

test "a parish that was founded late" {
  page = parish_page(site_of(wendale_file), "Forest Church")
  expect section(page, "history") == ["Forest Church was founded in 1842, for Wendale Forest."]
  expect section(page, "marriages") == [
    "1550–1841 |  Not a parish in these years",
    "1842–1845 | Gap No register or copy is known",
    "1846–1900 | Original Wendale Record Office, P5/1",
  ]
  expect section(page, "volumes") == [
    "Original Wendale Record Office, P5/1 | Baptisms 1842–1900; Marriages 1846–1900; Burials 1842–1900",
  ]
  expect page.contains(`<a href="https://archives.example/wendale">`)
}

test "a chapel has volumes or gaps for what it recorded, and no gap for the rest" {
  page = parish_page(site_of(samples.chapel_of_ease), "St Anne")
  expect section(page, "chapel") == ["It stood in Brook. A chapel of ease"]
  expect section(page, "baptisms") == [
    "1700–1719 | Not kept here. See Brook",
    "1720–1749 | Copy Record Office, BT/Anne",
    "1750–1759 | Gap No register or copy is known",
    "1760–1900 | Original Record Office, Anne/1",
  ]
  expect section(page, "marriages") == ["1700–1900 | Not kept here. See Brook"]
  expect page.contains(`See <a href="../villages/brook.html">`)
    and not page.contains(`id="history"`)
}

test "a chapel that became a parish has one page" {
  page = parish_page(site_of(samples.chapel_then_parish), "St Anne")
  expect section(page, "villages") == ["Brook | in 1850 | —"]
  expect section(page, "marriages") == [
    "1700–1719 | Not kept here. See Brook",
    "1720–1753 | Original Record Office, Anne/1",
    "1754–1836 | Not kept here. See Brook",
    "1837–1849 | Original Record Office, Anne/1",
    "1850–1900 | Original Record Office, Anne/2",
  ]
}

test "each of a chapel's notes is shown once" {
  lines = ["Old", "", "<b>", "Old"].map(note => "chapel | C | U | burials 1700 | {note}")
  page = parish_page(site_of("site | Dale | 1700\nvillage | U\n{lines.join("\n")}"), "C")
  expect section(page, "chapel") == ["It stood in U. Old &lt;b&gt;"]
}

test "a chapel lists each village that it served, with kinds and years" {
  expect section(parish_page(site_of(samples.chapel_then_parish), "St Anne"), "served") == [
    "Brook | Baptisms 1720–1850; Marriages 1720–1753, 1837–1850",
    "Mill | Baptisms 1720–1805; Marriages 1720–1753",
  ]
  expect section(parish_page(site_of(samples.three_chapels), "St Anne"), "served")
    == ["Brook | Baptisms 1720–1900", "Elm | Baptisms 1800–1900"]
}

test "a parish lists the chapels that may have stood in it while recording" {
  site = site_of(samples.three_chapels)
  expect section(parish_page(site, "Ash"), "chapels") == ["Elm | 1750–1900", "St Anne | 1720–1900"]
  expect not parish_page(site, "Elm").contains(`id="chapels"`)

  merged = site_of(samples.chapel_of_ease)
  expect section(parish_page(merged, "Ash"), "chapels") == ["St Anne | 1720–1780"]
  expect section(parish_page(merged, "Oak"), "chapels") == ["St Anne | 1780–1900"]
}

test "the lists have years outside the site's, but no village that was never served" {
  site = site_of("""
    site | Dale | 1700-1800
    parish | A | U
    village | V
    chapel | C | U; V | burials 1000-1600, 9999
    """)
  expect section(parish_page(site, "C"), "served") == ["U | Burials 1000–1600, 9999"]
  expect section(parish_page(site, "C"), "burials") == ["1700–1800 | Not kept here. See U"]
  expect section(parish_page(site, "A"), "chapels") == ["C | 1000–1600, 9999"]
}
