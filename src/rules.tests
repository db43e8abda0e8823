import ./lines { BadLine }
import ./steps as step_list

const her_steps = """
  toe         | 1/3 | toe   | stay
  Heel Drop   | 1/2 | heel  | stay
  brush, back | 1   | brush | stay
  "Fuß"       | 1   | stamp | shift
  """

fn rules_in(text: Str) -> Rules { parse(text, step_list.parse(her_steps)) }

fn place(numerator: Int, denominator: Int) -> Beats { Beats { numerator, denominator } }

test "starts has places, and perhaps names" {
  expect rules_in("starts | 0, 1/3,& , 2/4\nstarts | 0/7 | heel drop | toe").starts == [
    Starts { places: [place(0, 1), place(1, 3), place(1, 2), place(2, 4)], steps: none },
    Starts { places: [place(0, 7)], steps: [1, 0] },
  ]
}

test "never has two or three names" {
  expect rules_in("never | brush, back | toe\nnever|toe|toe|\"fuss\"").bans == [[2, 0], [0, 0, 3]]
}

test "case, spaces, comments and repeated lines change nothing" {
  expect rules_in("starts | 0, & | heel drop\nnever | toe | heel drop") == rules_in(
    "\u{feff}# mine\r\n\r\n STARTS\t|0,\u{a0}&|HEEL  drop\u{2028}\u{a0}# never | x\r"
      + "Ne\u{ad}ver | Toe\u{200b} | heel\u{a0}drop\nnever | toe | heel drop\n"
  )
  expect rules_in(each("", " \n# never | toe | toe\n")) == Rules {}
}

test "the first mistake is reported with its line" {
  (line, mistake) = each(
    ("start | 0", Mistake.keyword),
    ("starts 0, &", Mistake.keyword),
    ("| toe | toe", Mistake.empty_cell),
    ("starts | | toe", Mistake.empty_cell),
    ("starts | 0 |", Mistake.empty_cell),
    ("never | toe | toe | \u{200b}", Mistake.empty_cell),
    ("starts", Mistake.no_places),
    ("starts | toe", Mistake.place),
    ("starts | 1", Mistake.place),
    ("starts | 3/3", Mistake.place),
    ("starts | 0/0", Mistake.place),
    ("starts | -1/2", Mistake.place),
    ("starts | 0.5", Mistake.place),
    ("starts | 1&", Mistake.place),
    ("starts | 0 &", Mistake.place),
    ("starts | 0,", Mistake.place),
    ("never", Mistake.name_count),
    ("never | toe", Mistake.name_count),
    ("never | toe | toe | toe | toe", Mistake.name_count),
    ("starts | 0 | heel", Mistake.unknown_step),
    ("never | toe | Fuß", Mistake.unknown_step),
    ("never | toe | toe # slow", Mistake.unknown_step),
    ("never | toe | toe\u{1b}", Mistake.unknown_step),
  )
  text = "starts | 0\n\n{line}\nwrong too"
  expect rules_in(text) fails BadLine { number: 3, .. }
  _ = rules_in(text) catch BadLine(bad) { expect "{bad.reason}" == "{mistake.message}" }
}

test "damaged rules are read or refused, and never panic" (position: u8, inserted: Text) {
  text = "starts | 0, 1/3, & | toe\nnever | toe | heel drop"
  at = Int(position) % text.size
  _ = rules_in("{text[..at]}{inserted}{text[at + 1..]}") catch BadLine(bad) {
    expect bad.number >= 1
  }
}
