import ./reading
import ./samples { files, section, wendale }
import ./scraping

const awkward = """
  site | <script>alert(1)</script> | 1600-1700
  archive | RO | <script> | https://archives.example/"><script>
  parish | <script> & Co | Zell; Évry; ../index; Ash
  transfer | 1650 | <script> & Co -> Łódź | Zell | <script>
  parish | Łódź
  register | Łódź | burials 1600-1700 | RO | <script> | <script>
  """

test "every link within the site leads to what it names" {
  scraping.check_links(files(each(wendale(), reading.parse(awkward))))
}

test "the editor's text can't become markup" {
  expect files(reading.parse(awkward)).all(file => not file.contents.contains("<script"))
}

test "the index is in alphabetical order, whatever the accents" {
  expect section(files(reading.parse(awkward))[0].contents, "villages")
    == ["Ash", "Évry", "../index", "Zell"]
}

test "a damaged history is refused or built, and never crashes" (position: u16, new_byte: u8?) {
  var file = copy samples.wendale_file
  at = Int(position) % file.size
  if new_byte is some(byte) { file[at] = byte } else { file.truncate(at) }
  damaged = reading.parse(file) catch refusal {
    expect not refusal.problems.is_empty()
    return
  }

  expect files(damaged).size == 2 + damaged.villages.size + damaged.parishes.size
}
