test "a star's name matches whatever its case and spacing" {
  expect star_key(each("SS Cyg", " ss  CYG ", "SSCyg", "SS\u{a0}Cyg")) == "sscyg"
  expect star_key("RS Cyg") != star_key("SS Cyg")
  expect Star.of(each("", " ", "\u{a0}")) is none
}

// README.md's lists, as ranges of code points.
const unseen = [
  (0xad, 0xad),
  (0x200b, 0x200f),
  (0x202a, 0x202e),
  (0x2060, 0x2069),
  (0xfeff, 0xfeff),
]

const hyphens = [(0x2d, 0x2d), (0x2010, 0x2015), (0x2212, 0x2212)]
const controls = [(0, 0x8), (0xe, 0x1f), (0x7f, 0x84), (0x86, 0x9f)]  // apart from white space

fn chars_in(ranges: [(Int, Int)]) -> List<Char> {
  var chars = List<Char>()
  for (first, last) in ranges {
    for code in first..=last {
      if Char.of(u32(code)) is some(char) { chars.push(char) }
    }
  }

  chars
}

test "of all characters, just the listed ones are ignored, taken for a hyphen or refused" {
  all = chars_in([(0, 0x10ffff)]).filter(char => not char.is_space())
  expect all.filter(char => star_key("1{char}2") == "12") == chars_in(unseen)
  expect all.filter(char => star_key("1{char}2") == "1-2") == chars_in(hyphens)
  expect all.filter(char => Star.of("1{char}2") is none) == chars_in(controls)
  expect all.filter(char => Star.of("{char} ") is none) == chars_in(controls) + chars_in(unseen)
}

// No two of these are the same star.
const near_names: List<Text> = [
  "V339 Del", "V3390 Del", "V3039 Del", "339 Del", "0339 Del", "VV339 Del", "VV0339 Del",
  "V-339 Del", "V-0339 Del", "V0 Del", "V Del", "V1 V1", "V1 V01", "V1-1", "V1-01", "V11", "V0",
  "V",
]

type Zeros = Int where 0 <= it <= 3
data Spelling { zeros: Zeros, hyphen: u8, is_lower: Bool, extras: [(u8, u8); 3] }

fn Spelling.of(self, name: Str) -> Text {
  (dashes, ignored) = (chars_in(hyphens), chars_in(unseen) + " \t\n\u{85}\u{a0}".char_list())
  var text = name.replace("-", "{dashes[Int(@hyphen) % dashes.size]}")
  if name.size > 1 and name[0] == 'V' and name[1].is_digit() { text.insert(1, "0".repeat(@zeros)) }
  if @is_lower { text = text.lower_ascii() }
  var chars = text.char_list()
  for (at, which) in @extras {
    chars.insert(Int(at) % (chars.size + 1), ignored[Int(which) % ignored.size])
  }

  chars.map(char => "{char}").join("")
}

test "however two names are spelled, they match just if they're of one star" (
  one: Spelling,
  other: Spelling,
) {
  for name in near_names {
    expect Star.of(one.of(name)) is not none
    expect near_names.filter(it => star_key(other.of(it)) == star_key(one.of(name))) == [name]
  }
}
