// These go through the reader, to see that it compares and orders names by their plain forms.
import ./header { parse_forecast_names }
import ./input { parse }

test "an airport isn't split by an invisible character, or by how an accent was typed" {
  sample = parse("airport,observed,f1\nZürich,1,2\nZu\u{308}rich,1,2\nZürich\u{200b},1,2\n")
  expect sample.airports.map(airport => copy airport.name) == ["ZÜRICH"]
}

test "an invisible character doesn't turn the dates into forecasts" {
  expect parse("airport,observed,f1,date\u{200b}\nX,1,2,20261101\n").forecast_columns == ["f1"]
}

// The ways to change a name that a reader would ignore, or couldn't see.
type Retyping = capitals | split_accents | padded | wide_spaces | hidden(Invisible, position: u8)

table Invisible    | typed: Str {
  soft_hyphen      | "\u{ad}"
  zero_width_space | "\u{200b}"
  direction_mark   | "\u{200e}"
  word_joiner      | "\u{2060}"
  byte_order_mark  | "\u{feff}"
}

fn retyped(name: Str, changes: [Retyping]) -> Text {
  var typed: Text = name
  for change in changes.first_items(4) {
    typed = match change {
      :capitals => unicode.upper(typed)
      :split_accents => unicode.nfd(typed)
      :padded => "\u{a0}{typed}\t"
      :wide_spaces => typed.replace(" ", "\u{a0} ")
      :hidden(invisible, position) => {
        start = typed.first_bytes(Int(position) % (typed.size + 1))
        "{start}{invisible.typed}{typed[start.size..]}"
      }
    }
  }

  typed
}

test "how the names are typed makes no difference to what's read" (
  in_header: List<Retyping>,
  in_row: List<Retyping>,
  in_option: List<Retyping>,
) {
  columns: List<Text> = ["airport", "date", "observed", "prévision 1"]
  header = columns.map(name => retyped(name, in_header)).join(",")
  sample = parse(
    "{header}\nSão Tomé,1,2,3\n{retyped("São Tomé", in_row)},4,5,6\nSao Tome,7,8,9",
    parse_forecast_names(retyped("prévision 1", in_option)),
  )
  expect sample.forecast_columns == ["prévision 1"]
  expect sample.airports.map(airport => (copy airport.name, airport.cases.size))
    == [("SAO TOME", 1), ("SÃO TOMÉ", 2)]
}

// A letter as it may be typed, as a report shows it, and with any accents taken off.
table Letter    | typed: Str | shown: Str | bare: Str {
  a             | "a"        | "A"        | "A"
  a_acute       | "á"        | "Á"        | "A"
  a_ring        | "a\u{30a}" | "Å"        | "A"
  e             | "E"        | "E"        | "E"
  e_two_accents | "ệ"        | "Ệ"        | "E"
  i_dotted      | "İ"        | "İ"        | "I"
  n_tilde       | "ñ"        | "Ñ"        | "N"
  q_acute       | "q\u{301}" | "Q\u{301}" | "Q"  // There's no single character for this.
  z             | "z"        | "Z"        | "Z"
  z_caron       | "ž"        | "Ž"        | "Z"
  o_slashed     | "ø"        | "Ø"        | "Ø"
  thorn         | "þ"        | "Þ"        | "Þ"
  l_barred      | "ł"        | "Ł"        | "Ł"
  alpha_acute   | "ά"        | "Ά"        | "Α"
  beta          | "β"        | "Β"        | "Β"
  thai_vowel    | "กิ"        | "กิ"        | "กิ"  // This mark is a vowel, and not an accent.
  han           | "北"       | "北"       | "北"
  hangul        | "김"       | "김"       | "김"
}

test "airports are in order without their accents, and then with them" (
  drawn: List<(Letter, Letter?)>,
) {
  var text = "airport,observed,f1\n", expected = Set<(Text, Text)>()
  for (first, second) in drawn {
    letters: List<Letter> = if second is some(letter) { [first, letter] } else { [first] }
    text.add("{letters.map(letter => letter.typed).join("")},5,3\n")
    expected.add(
      (letters.map(letter => letter.bare).join(""), letters.map(letter => letter.shown).join(""))
    )
  }

  expect parse(text).airports.map(airport => copy airport.name)
    == expected.keys().sorted().map(((_, shown)) => copy shown)
}
