// The names of villages and parishes, and the codes of archives.
import text_search
import unicode

// Names with the same words have the same key and mean the same place, whatever their case and
// whatever parts the words. The key is also the name of the place's file, so two places can't share
// a page.
pub data Name { text: Text, key: Text }

// A file's name has at most 255 bytes, and ".html" takes five.
pub const max_key_bytes = 250

// Lists of names ignore accents too.
pub fn Name.sort_key(self) -> Text { text_search.fold(@key) }

fn is_word_char(char: Char) -> Bool { unicode.category(char).label[0] is 'L' | 'M' | 'N' }

// These neither belong to a word nor end it.
fn is_ignored(char: Char) -> Bool {
  is_apostrophe = char is '\'' | '‘' | '’' | '‛' | 'ʻ' | 'ʼ' | '`' | '´' | '′' | '＇'
  is_apostrophe or unicode.is_default_ignorable(char)
}

// Returns none if the text has no letter or digit.
pub fn parse(text: Str) -> Name? {
  folded = unicode.name_key(unicode.split_where(text, is_ignored).join(""))
  words =
    unicode.split_where(folded, char => not is_word_char(char)).filter(word => not word.is_empty())
  if words.is_empty() { return none }
  Name { text: unicode.trim(text), key: words.join("-") }
}

test "case, spacing and punctuation don't matter" {
  expect parse(each("St. Mary's, Upton", " st marys  UPTON", "St Mary’s (Upton)"))?.key
    == "st-marys-upton"
}

test "it doesn't matter how an apostrophe is typed, or if it's left out" {
  expect parse("King{each("", "'", "‘", "’", "‛", "ʻ", "ʼ", "`", "´", "′", "＇")}s End")?.key
    == "kings-end"
}

test "no invisible character changes a name, wherever it stands, or is a name by itself" {
  (start, end) = each(("", "Mün"), ("M", "ün"), ("Mu", "\u{308}n"), ("Mün", ""))
  for code in 0..=0x10ffff {
    char = Char.of(u32(code)) else continue
    if not unicode.is_default_ignorable(char) { continue }
    expect parse("{start}{char}{end}")?.key == "mün"
    expect parse("{char}") is none
  }
}

test "accents matter, but not how they're typed" {
  expect parse(each("Münster", "Mu\u{308}nster"))?.key == "münster"
}

expect parse("../../etc")?.key == "etc"
expect parse("?") is none
