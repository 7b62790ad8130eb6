// How quantities are written.

pub fn meters(centimeters: Int) -> Text {
  "{centimeters / 100}.{(centimeters % 100).zero_pad(2)} m"
}

expect meters(405) == "4.05 m"

// A gap that has been rounded down to whole centimeters.
pub fn gap(centimeters: Int) -> Text {
  if centimeters == 0 { "under 1 cm" } else { "{centimeters} cm" }
}

pub fn seconds(milliseconds: Int) -> Text {
  "{(F64(milliseconds) / 1000.0).round_to(2).to_fixed(2)} s"
}

expect seconds(1290) == "1.29 s"

pub fn degrees(tenths: Int) -> Text { "{tenths / 10}.{tenths % 10}°" }

pub fn whole_joules(millijoules: Int) -> Int { (millijoules + 500) / 1000 }

pub fn joules(millijoules: Int) -> Text { "{whole_joules(millijoules).with_commas()} J" }

expect joules(2_082_667) == "2,083 J"

pub fn in_centimeters(length: F64) -> Int { (length * 100.0).round().to_int_clamped() }

fn signed(change: Int, size: Str) -> Text {
  if change == 0 { "the same" } else if change > 0 { "+{size}" } else { "−{size}" }
}

pub fn change_in_meters(centimeters: Int) -> Text { signed(centimeters, meters(centimeters.abs())) }

pub fn change_in_joules(whole: Int) -> Text { signed(whole, joules(whole.abs() * 1000)) }

expect change_in_meters(-116) == "−1.16 m" and change_in_joules(1581) == "+1,581 J"
