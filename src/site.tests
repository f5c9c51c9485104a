import ./reading
import ./samples { files, section, wendale }

const awkward = """
  site | <script>alert(1)</script> | 1600-1700
  archive | RO | <script> | https://archives.example/"><script>
  parish | <script> & Co | Zell; Évry; ../index; Ash
  transfer | 1650 | <script> & Co -> Łódź | Zell | <script>
  parish | Łódź
  register | Łódź | burials 1600-1700 | RO | <script> | <script>
  """

test "every link within the site leads somewhere" {
  made = files(each(wendale(), reading.parse(awkward)))
  for file in made {
    for piece in file.contents.split_text(`href="`).list()[1..] {
      link = piece.cut('"').0
      if link.starts_with("https://") { continue }

      expect link.starts_with("../") == file.path.contains("/")
      (path, anchor) = link.trim_prefix("../").trim_prefix("./").cut('#')
      decoded = path.bytes.percent_decode() else panic("a link is well encoded")
      target = made.first_where(other => other.path.bytes == decoded) else panic("a link is broken")
      if anchor is some(id) { expect target.contents.contains("id=\"{id}\"") }
    }
  }
}

test "the editor's text can't become markup" {
  expect files(reading.parse(awkward)).all(file => not file.contents.contains("<script"))
}

test "the index is in alphabetical order, whatever the accents" {
  expect section(files(reading.parse(awkward))[0].contents, "villages")
    == ["Ash", "Évry", "../index", "Zell"]
}

test "a damaged history is refused or built, and never crashes" (position: u16, new_byte: u8?) {
  var file = copy samples.wendale_file
  at = Int(position) % file.size
  if new_byte is some(byte) { file[at] = byte } else { file.truncate(at) }
  damaged = reading.parse(file) catch refusal {
    expect not refusal.problems.is_empty()
    return
  }

  expect files(damaged).size == 2 + damaged.villages.size + damaged.parishes.size
}
