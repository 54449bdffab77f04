// How figures are written on the page.
import ./rules/coast { mile }

// A length in full, such as "1,204.50".
pub fn miles(length: Int) -> Text {
  "{(length / mile).with_commas()}.{(length % mile).zero_pad(2)}"
}

pub fn pounds(pence: Int) -> Text { "£{miles(pence)}" }

// A length to the nearest mile, such as "16 miles".
pub fn whole_miles(length: Int) -> Text { ((length + mile / 2) / mile).with_noun("mile", "miles") }

expect miles(0) == "0.00" and miles(120405) == "1,204.05"
expect whole_miles(149) == "1 mile" and whole_miles(150) == "2 miles"
