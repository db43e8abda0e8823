// Exact lengths of time, and places in a bar, as a dancer writes them.

pub type Positive = Int where it >= 1
pub type Natural = Int where it >= 0

// A length of time, as a fraction of a beat.
pub data Beats { numerator: Natural, denominator: Positive = 1 }

fn parse_natural(text: Str) -> Natural? { Natural.of(try text.parse_digits(10)) }

fn parse_positive(text: Str) -> Positive? { Positive.of(try text.parse_digits(10)) }

pub Beats is Shown {
  fn text(self) -> Text {
    common = @numerator.gcd(@denominator)
    top = @numerator / common
    if common == @denominator { "{top}" } else { "{top}/{@denominator / common}" }
  }
}

// Reads "2" or "3/2". There are no decimals, since 0.33 would pass for a third and never fill a
// bar.
pub Beats is FromText {
  misfit = "must be a number of beats, such as 4 or 7/2"

  fn read(text: Str) -> Beats? {
    (top, bottom) = text.cut('/')
    Beats { numerator: try parse_natural(top), denominator: try parse_positive(bottom else "1") }
  }
}

// A fraction below 1, such as how far past a beat something comes.
pub type PartOfBeat = Beats where it.numerator < it.denominator

// What she writes as &.
pub const half_beat: PartOfBeat = Beats { numerator: 1, denominator: 2 }

pub fn parse_part_of_beat(text: Str) -> PartOfBeat? { PartOfBeat.of(try Beats.read(text)) }

// The length of a bar, unreduced, and whether she wrote it as a whole number plus a fraction.
pub data Bar { length: Beats, is_mixed: Bool = false }

// This goes by how she wrote it, so 2/4 is a time signature, and 1/2 and 0+2/4 aren't.
pub fn Bar.is_time_signature(self) -> Bool {
  not @is_mixed and (@length.numerator, @length.denominator) is (_, 4 | 8 | 16) | (2, 2)
}

pub Bar is Shown {
  fn text(self) -> Text {
    (top, bottom) = (@length.numerator, @length.denominator)
    if @is_mixed { return "{top / bottom}+{top % bottom}/{bottom}" }
    if bottom == 1 { "{top}" } else { "{top}/{bottom}" }
  }
}

// Reads "3", "7/2", or "1+3/4", whose fraction has to be below 1.
pub Bar is FromText {
  misfit = "must be a number of beats up to 4,000, such as 4, 7/2 or 1+3/4"

  fn read(text: Str) -> Bar? {
    (whole, some(fraction)) = text.cut('+') else return Bar { length: try Beats.read(text) }
    if not fraction.has('/') { return none }
    part = try parse_part_of_beat(fraction)
    top = i128(try parse_natural(whole)) * part.denominator + part.numerator
    Bar { length: Beats { ..part, numerator: try Natural.of(top) }, is_mixed: true }
  }
}

// The memory for counting grows with the square of a phrase's length.
const max_bars = 1000
pub const max_beats = 4000
pub const max_beats_with_bans = 128

// How many bars a phrase fills. It has its own reader, so that she's told the limit even if her
// number is too large for an Int.
pub data Bars { count: Positive } where count <= max_bars

pub Bars is Shown {
  fn text(self) -> Text { "{@count}" }
}

pub Bars is FromText {
  misfit = "must be a whole number from 1 to 1,000"

  fn read(text: Str) -> Bars? {
    count = try text.to_int()
    if 1 <= count <= max_bars { Bars { count } } else { none }
  }
}

pub fn has_too_many_beats(bar: Bar, bars: Bars, limit: Int) -> Bool {
  i128(bar.length.numerator) * bars.count > i128(bar.length.denominator) * limit
}

// A place in a bar: a beat, counted from 1, and how far past that beat.
pub data Count { beat: Positive, past: PartOfBeat }

pub Count is Shown {
  fn text(self) -> Text {
    if @past.numerator == 0 { return "{@beat}" }
    is_half = @past.numerator == @past.denominator - @past.numerator
    if is_half { "{@beat}&" } else { "{@beat}+{@past}" }
  }
}

// Reads "2", "2+1/3", or "2&", which is short for "2+1/2".
fn parse_count(text: Str) -> Count? {
  if text.strip_suffix("&") is some(beat) {
    return Count { beat: try parse_positive(beat), past: half_beat }
  }

  (beat, fraction) = text.cut('+')
  Count { beat: try parse_positive(beat), past: try parse_part_of_beat(fraction else "0") }
}

// A count that needs a sound, in one bar, or in every bar if none is named.
pub data Accent { bar: Positive?, count: Count }

pub Accent is Shown {
  fn text(self) -> Text {
    if @bar is some(bar) { "{bar}:{@count}" } else { "{@count}" }
  }
}

// Reads "3&", or "2:3&" for the second bar only.
fn parse_accent(text: Str) -> Accent? {
  (bar, some(count)) = text.cut(':') else return Accent { bar: none, count: try parse_count(text) }
  Accent { bar: try parse_positive(bar), count: try parse_count(count) }
}

pub data Accents { items: List<Accent> = [] }

pub Accents is Shown {
  fn text(self) -> Text { @items.map(accent => "{accent}").join(",") }
}

pub Accents is FromText {
  misfit = "must be counts with commas between them, such as 1,2&,3+1/3,2:4"

  fn read(text: Str) -> Accents? {
    var items = List<Accent>()
    if text.is_blank() { return Accents {} }
    for word in text.split(',') { items.push(try parse_accent(word.trim())) }
    Accents { items }
  }
}
