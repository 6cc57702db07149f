// Two addresses, or two adults' names, are the same if only their case or spacing differs.
import unicode
import ./addresses
import ./draws { adults_in }
import ./house { Location }

fn expect_same(one: Text, other: Text) {
  expect adults_in([copy one, copy other]) fails e and e.message.contains("listed twice")
  expect addresses.check_distinct(houses_at(one, other)) fails _
}

fn houses_at(one: Text, other: Text) -> List<Location> {
  [Location { address: one, directions: "" }, Location { address: other, directions: "" }]
}

pub fn every_char() -> List<Char> { List.filled_by(0x110000, n => Char.of(n)).filter_map(c => c) }

test "no kind of space makes a second house or adult, and nor does an invisible mark" {
  for c in every_char() {
    if c.is_space() {
      expect_same("Ida Lee", "Ida{c}Lee")
      expect_same("Ida Lee", "{c}Ida {c}Lee{c}")
    } else if unicode.is_default_ignorable(c) {
      expect_same("Renée Lee", "{c} Rene{c}\u{301}e {c} Lee{c}")
    }
  }
}

test "no letter's case makes a second house or adult" {
  for c in every_char().filter(it => unicode.is_lower(it)) {
    expect_same("1 {c}", unicode.upper("1 {c}"))
  }

  // In Turkish, the capital of i is İ and that of ı is I.
  expect_same("3 Işık Caddesi", "3 IŞIK CADDESİ")
}

test "a different letter, accent or number does make another" {
  (one, other) = each(
    ("Ida Lee", "Ada Lee"),
    ("Rene", "René"),
    ("1 11th Street", "11 1th Street"),
    ("রাম", "রিম"),
  )
  expect adults_in([one, other]) succeeds
  expect addresses.check_distinct(houses_at(one, other)) succeeds
}
