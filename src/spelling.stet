// Puts names in one form, so that they're the same however they were typed.
import unicode

// Returns a name in lower case and one normal form, with single spaces and nothing invisible.
pub fn plain(typed: Str) -> Text {
  var visible = ""
  for char in typed.chars {
    if not unicode.is_default_ignorable(char) { visible.push_char(char) }
  }

  unicode.name_key(unicode.words(visible).join(" "))
}

// Returns the plain form in capitals, as a report shows it.
pub fn capitals(typed: Str) -> Text { unicode.nfc(unicode.upper(plain(typed))) }

// Accents are the marks that belong to no one script. A letter such as Ø has none to take off.
pub fn without_accents(name: Str) -> Text {
  var bare = ""
  for char in unicode.nfd(name).chars {
    if unicode.script(char) is not :inherited { bare.push_char(char) }
  }

  unicode.nfc(bare)
}
