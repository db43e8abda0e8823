test "a length is a whole number or a fraction" {
  expect Beats.read("3") == Beats { numerator: 3 }
  expect Beats.read("2/3") == Beats { numerator: 2, denominator: 3 }
  expect Beats.read(each("", "0.5", "-1", "1/0", "1/", "/2", "1/2/3", "9223372036854775808"))
    is none
}

test "a length prints in its lowest terms" {
  expect Beats { numerator: 4, denominator: 6 }.text() == "2/3"
  expect Beats { numerator: 12, denominator: 6 }.text() == "2"
}

test "a bar's fraction is below 1, and follows one whole number" {
  expect Bar.read("1+3/4")?.length == Beats { numerator: 7, denominator: 4 }
  expect Bar.read(each("1+", "+3/4", "1+0", "1+1", "1+4/4", "1/2+1/4", "1+1+1/2", "1 + 3/4", "1&"))
    is none
}

test "a bar that's too large to hold isn't read as another" {
  expect Bar.read("4611686018427387903+1/2")?.length.numerator == Int.max_value()
  expect Bar.read(each("4611686018427387904+1/2", "1+1/9223372036854775807")) is none
}

test "a printed bar reads back as it was written" (bar: Bar) { expect Bar.read(bar.text()) == bar }

test "accents are written as they're counted" {
  expect Accents.read("1, 2&,3+1/3,2:4+2/4")?.text() == "1,2&,3+1/3,2:4&"
  expect Accents.read(each("0", "&", "1+1", "1+3/2", "1&&", "0:1", "1:", "1,,2", "1 2")) is none
}

test "printed accents read back as the same counts" (accents: Accents) {
  expect Accents.read(accents.text())?.text() == accents.text()
}
