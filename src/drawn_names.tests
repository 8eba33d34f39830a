// What a test generates to get long names.
import unicode
import ./definition { Name }

pub table Filler | text: Str {
  letters        | "x"
  wide           | "宝"
  path           | "ab/c-"
  words          | "ab c"
}

// How many columns a name is short of 60, which is the widest that's promised to be whole.
pub type Slack = Int where 0 <= it <= 56

pub data Names { filler: Filler, slack: [Slack; 5] }

// Names differ only in their ends.
pub fn Names.get(self, kind: Str, number: Size) -> Name {
  room = 56 - @slack[(kind[0] + number) % 5]
  unicode.truncate(@filler.text.repeat(60), room, "") + "_{kind}{number.zero_pad(2)}"
}
