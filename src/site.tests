import ./reading
import ./samples { files, site_of, wendale_file }
import ./scraping { section }

const awkward = """
  site | <script>alert(1)</script> | 1600-1700
  archive | RO | <script> | https://archives.example/"><script>
  parish | <script> & Co | Zell; Évry; ../index; Ash
  transfer | 1650 | <script> & Co -> Łódź | Zell | <script>
  parish | Łódź
  chapel | <script> Chapel | Zell; ../index | burials 1600-1660 | <script>
  register | Łódź | burials 1600-1700 | RO | <script> | <script>
  """

test "every link within the site leads to what it names" {
  scraping.check_links(site_of(each(wendale_file, awkward.bytes)))
}

test "the editor's text can't become markup" {
  expect site_of(awkward).all(file => not file.contents.contains("<script"))
}

test "the index is in alphabetical order, whatever the accents" {
  expect section(site_of(awkward)[0].contents, "villages") == ["Ash", "Évry", "../index", "Zell"]
}

test "other names are in their places in the index, and in the same order on their village's page" {
  made = site_of("""
    site | Dale | 1600-1700
    alias | Évry | Zevry; <script>; Èvre; evry; Aivry
    parish | Ash | Zell; Évry; Ash
    alias | Zell | Cell
    alias | Évry | Evre
    """)
  scraping.check_links(made)
  expect section(made[0].contents, "villages") == [
    "Aivry, see Évry",
    "Ash",
    "Cell, see Zell",
    "Èvre, see Évry",
    "Evre, see Évry",
    "Évry",
    "evry, see Évry",
    "&lt;script&gt;, see Évry",
    "Zell",
    "Zevry, see Évry",
  ]
  expect section(made[0].contents, "parishes") == ["Ash"]
  expect made[0].contents.contains(`<li>Cell, see <a href="./villages/zell.html">Zell</a></li>`)
  expect scraping.village_page(made, "Évry")
    .contains("<p>Also written Aivry; Èvre; Evre; evry; &lt;script&gt;; Zevry</p>")
}

test "a damaged history is refused or built, and never crashes" (position: u16, new_byte: u8?) {
  var file = copy wendale_file
  at = Int(position) % file.size
  if new_byte is some(byte) { file[at] = byte } else { file.truncate(at) }
  damaged = reading.parse(file) catch refusal {
    expect not refusal.problems.is_empty()
    return
  }

  expect files(damaged).size == 2 + damaged.villages.size + damaged.parishes.size
}

test "just the chapels that are never parishes are headed and listed as chapels" {
  made = site_of("""
    site | Dale | 1700-1900
    parish | Ash | Brook
    chapel | St Mary | Brook | burials 1720-1850
    chapel | St John | Brook | burials 1720-1850
    chapel | St Anne | Brook | burials 1720-1850
    split | 1850 | Ash -> St John | Brook
    """)
  scraping.check_links(made)
  expect section(made[0].contents, "parishes") == ["Ash", "St John"]
  expect section(made[0].contents, "chapels") == ["St Anne", "St Mary"]
  expect made.filter(file => file.contents.contains("<small>chapel</small>")).map(file => file.path)
    == ["parishes/st-mary.html", "parishes/st-anne.html"]
}
