// How quantities are written.

pub fn meters(centimeters: Int) -> Text {
  "{centimeters / 100}.{(centimeters % 100).zero_pad(2)} m"
}

expect meters(405) == "4.05 m"

// A gap that has been rounded down to whole centimeters.
pub fn gap(centimeters: Int) -> Text {
  if centimeters == 0 { "under 1 cm" } else { "{centimeters} cm" }
}

pub fn seconds(milliseconds: Int) -> Text {
  "{(F64(milliseconds) / 1000.0).round_to(2).to_fixed(2)} s"
}

expect seconds(1290) == "1.29 s"

pub fn degrees(tenths: Int) -> Text { "{tenths / 10}.{tenths % 10}°" }

pub fn whole_joules(millijoules: Int) -> Int { (millijoules + 500) / 1000 }

pub fn joules(millijoules: Int) -> Text { "{whole_joules(millijoules).with_commas()} J" }

expect joules(2_082_667) == "2,083 J"

pub fn in_centimeters(length: F64) -> Int { (length * 100.0).round().to_int_clamped() }

fn signed(change: Int, size: Str) -> Text {
  if change == 0 { "the same" } else if change > 0 { "+{size}" } else { "−{size}" }
}

pub fn change_in_meters(centimeters: Int) -> Text { signed(centimeters, meters(centimeters.abs())) }

pub fn change_in_joules(whole: Int) -> Text { signed(whole, joules(whole.abs() * 1000)) }

expect change_in_meters(-116) == "−1.16 m" and change_in_joules(1581) == "+1,581 J"

pub data Piece { text: Text, is_quantity: Bool }

const units: List<Text> = ["m", "cm", "s", "J"]

// Cuts a sentence into its quantities, such as "4.60 m", and what's between them.
pub fn pieces(sentence: Str) -> List<Piece> {
  words = sentence.split(' ').list()
  var found = List<Piece>(), start = 0, at = 0
  for i in 1..words.size {
    (figure, next) = (words[i - 1], words[i])
    unit = units.first_where(it => next.strip_prefix(it) is some("" | "." | "," | "?" | "!"))
    if unit is some(name) and figure.bytes.any(c => c.is_digit()) {
      found.push(Piece { text: sentence[start..at], is_quantity: false })
      found.push(Piece { text: "{figure} {name}", is_quantity: true })
      start = at + figure.size + 1 + name.size
    }

    at += figure.size + 1
  }

  found + [Piece { text: sentence[start..], is_quantity: false }]
}

test "each quantity is a piece of its own, and the pieces make up the sentence" {
  sentence = "4.60 m, at 0.13 s. It's 37.1° and 2,083 J for 3 sections, 2 more, or under 1 cm?"
  expect pieces(sentence).filter(it => it.is_quantity).map(it => it.text)
    == ["4.60 m", "0.13 s", "2,083 J", "1 cm"]
  expect pieces(sentence).map(it => it.text).join("") == sentence
}
