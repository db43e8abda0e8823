import ./lines { BadLine }

test "a step has a length, sounds, a weight and a foot" {
  expect parse(
    "\u{feff}# mine\r\n\r\n Swung \t Flap | 1 | (brush) - step | Shift\r\nhop|1/3|hop|stay|standing"
  )
    == [
      Step {
        name: "Swung Flap",
        key: "swung flap",
        length: Beats { numerator: 1 },
        slots: [:soft("brush"), :silence, :sound("step")],
        weight: :shift,
      },
      Step {
        name: "hop",
        key: "hop",
        length: Beats { numerator: 1, denominator: 3 },
        slots: [:sound("hop")],
        weight: :stay,
        foot: :standing,
      },
    ]
}

test "a step uses the free foot unless it says otherwise" {
  expect parse("dig | 1 | dig | stay" + each("", " |", " | free"))[0].foot == :free
}

test "a sound may be named in any alphabet, or by a number" {
  name = each("toe-tip", "clap!", "e\u{301}", "шаг", "踵", "2")
  expect parse("a | 1 | {name} | stay")[0].slots == [:sound(name)]
}

test "a comment begins and ends where she sees it" {
  comment = each("\u{a0}# hop | 1 | hop | stay\n", "# mine\r", "# mine\u{2028}")
  expect parse("{comment}dig | 1 | dig | stay").map(step => step.name) == ["dig"]
}

const plain_list =
  " # a | 1 | a | stay\n \nswung flap | 1 | (brush) - step | shift\nhop|1/3|hop|stay| standing"

fn chars_with(property: Str) -> List<Char> {
  ranges = unicode.property_ranges(property) else panic("Unicode has this property")
  var found = List<Char>()
  for at in 0..ranges.size by 2 {
    for code in ranges[at]..=ranges[at + 1] { found.push(Char(u32(code))) }
  }

  found
}

test "every kind of space and line break reads like a plain one" {
  for blank in chars_with("White_Space") {
    plain = if blank == '\t' or unicode.category(blank) is :space_separator { " " } else { "\n" }
    expect parse(plain_list.replace(plain, "{blank}")) == parse(plain_list)
    expect key_of("ball{blank}change") == "ball change"
  }
}

// Those that turn text around can be seen by what they do, and are refused.
const unseen_chars: List<Char> =
  chars_with("Default_Ignorable_Code_Point").filter(c => not c.is_unsafe_to_print())

test "a character that she can't see changes no step, wherever it is" (choice: u16) {
  drawn = unseen_chars[Int(choice) % unseen_chars.size]
  for unseen in [drawn, '\u{ad}', '\u{200b}', '\u{feff}'] {
    for at in 0..=plain_list.size {
      steps = parse("{plain_list[..at]}{unseen}{plain_list[at..]}")
      expect steps.map(step => Step { ..step, name: step.key }) == parse(plain_list)
    }
  }
}

// The record holds keys, and finds their keys again when it's read.
test "a key is its own key" (name: Text) { expect key_of(key_of(name)) == key_of(name) }

test "a key is its own key in every alphabet that has capitals" {
  accent = each("", "\u{301}", "\u{345}\u{308}")
  for code in 0..0x20000 {
    letter = Char.of(u32(code)) else continue
    key = key_of("{letter}{accent}")
    expect key_of(key) == key
  }
}

test "each mistake is reported with its line" {
  (line, mistake) = each(
    ("a | 1 | tap", Mistake.columns),
    ("a | 1 | tap | stay | free | x", Mistake.columns),
    ("a\u{1b}[2J | 1 | tap | stay", Mistake.unprintable),
    ("a | 1 | tap \u{202e}toe heel | stay", Mistake.unprintable),
    (" | 1 | tap | stay", Mistake.no_name),
    ("BALL  change | 1 | tap | stay", Mistake.same_name),
    ("a | 0 | tap | stay", Mistake.length),
    ("a | 0.5 | tap | stay", Mistake.length),
    ("a | 1 | | stay", Mistake.no_sounds),
    ("a | 1 | (brush spank) | stay", Mistake.parentheses),
    ("a | 1 | () | stay", Mistake.parentheses),
    ("a | 1 | toe , heel | stay", Mistake.stray_mark),
    ("a | 1 | toe heel # swung | stay", Mistake.stray_mark),
    ("a | 1 | tap | yes", Mistake.weight),
    ("a | 1 | tap | stay | left", Mistake.foot),
  )
  expect parse("ball change | 1 | ball step | stay\n\n{line}") fails BadLine { number: 3, .. }
  _ = parse("ball change | 1 | ball step | stay\n{line}") catch bad {
    expect "{bad.reason}" == "{mistake.message}"
  }
}

test "a damaged list is read or refused, and never panics" (position: u8, inserted: Text) {
  line = "flap | 2/3 | (brush) - step | shift | standing"
  at = Int(position) % line.size
  _ = parse("{line[..at]}{inserted}{line[at + 1..]}") catch bad { expect bad.number >= 1 }
}
