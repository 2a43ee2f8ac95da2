// A probability in billionths, as the board compares it, adds it up and shows it.

pub const certain = 1_000_000_000

pub type Chance = Int where 0 <= it <= certain

// As a percentage, one unit of this is a billionth.
pub type SevenPlaces = Decimal(7)
pub type Percent = SevenPlaces where 0 <= it <= 100

// Reads a percentage such as "6.25" or "6.25%".
pub fn read_percent(text: Str) -> Chance? {
  number = try SevenPlaces.read(text.trim().trim_suffix("%").trim())
  (try Percent.of(number)).units
}

// Returns the number that `read_percent` reads as this chance, with no % sign.
pub fn exact_percent(chance: Chance) -> Text {
  SevenPlaces.units(chance).text().without_trailing_zeros()
}

// Rounds to two decimal places, but never shows a real chance as 0.00%.
pub fn percent(chance: Chance) -> Text {
  hundredths = (chance + 50_000) / 100_000
  if hundredths == 0 and chance > 0 { return "<0.01%" }
  "{hundredths / 100}.{(hundredths % 100).zero_pad(2)}%"
}

expect percent(0) == "0.00%" and percent(1) == "<0.01%" and percent(certain) == "100.00%"
expect percent(31_250_000) == "3.13%" and percent(15_625_000) == "1.56%"
expect read_percent(" 6.25 %") == 62_500_000 and read_percent("100") == certain
expect exact_percent(0) == "0" and exact_percent(certain) == "100"

test "a percentage has to be from 0 to 100" {
  expect read_percent(each("", "%", "-1", "100.01", "six", "6,25", "0.00000001")) is none
}

test "an exact percentage reads back" (chance: Chance) {
  expect read_percent(exact_percent(chance)) == chance
}
