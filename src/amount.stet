// How many rolls a table makes, or how many of an item an entry gives.
import ./fraction { Fraction }

// Each whole number from `least` to `most` is equally likely. It's written as 3, or as "2-4".
pub data Amount { least: u32, most: u32 } where least <= most

pub const one = Amount { least: 1, most: 1 }

pub Amount is Shown {
  fn text(self) -> Text {
    if @least == @most { "{@least}" } else { "{@least}-{@most}" }
  }
}

pub Amount is FromText {
  is_number = true
  misfit = "must be a whole number up to 4294967295, or a rising range such as 2-4"

  fn read(text: Str) -> Amount? {
    (first, second) = text.cut('-')
    least = try parse_whole(first)
    most = try parse_whole(second else first)
    if least <= most { Amount { least, most } } else { none }
  }
}

pub fn parse_whole(text: Str) -> u32? { u32.of(try text.trim().to_u64()) }

// How many different numbers it can be.
pub fn Amount.choices(self) -> Int { Int(@most) - @least + 1 }

pub fn Amount.average(self) -> Fraction { Fraction(Int(@least) + @most, 2) }
