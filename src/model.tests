// A slow and obvious model of the spec, which tries every run of steps. It keeps time in 36ths of a
// beat, and shares nothing with the program: the two only meet in the text that a dancer would
// type.

pub table Length | text: Str | time: Int {
  third          | "1/3"     | 12
  half           | "1/2"     | 18
  two_thirds     | "2/3"     | 24
  whole          | "1"       | 36
  dotted         | "3/2"     | 54
}

pub table Mark | text: Str {
  loud         | "tap"
  soft         | "(brush)"
  silent       | "-"
}

pub table Meter | beats: Str | bars: Int | bar_time: Int {
  one_beat      | "1"        | 1         | 36
  dotted_beat   | "3/2"      | 1         | 54
  two_beats     | "2"        | 1         | 72
  two_bars      | "1"        | 2         | 36
}

// The accents, as times within each bar and times in the first bar alone.
pub table Stress | text: Str   | each_bar: [Int] | first_bar: [Int] {
  free           | ""          | []              | []
  downbeat       | "1"         | [0]             | []
  offbeat        | "1&"        | [18]            | []
  swung          | "1+2/3,1,1" | [0, 24]         | []
  once           | "1:1+1/3"   | []              | [12]
}

pub data PlainStep {
  length: Length,
  first: Mark,
  second: Mark?,
  third: Mark?,
  shifts: Bool,
  is_standing: Bool,
}

fn PlainStep.marks(self) -> List<Mark> { [some(@first), @second, @third].filter_map(mark => mark) }

// Small enough that every phrase can be listed.
pub data World { choices: [PlainStep?; 4], meter: Meter, stress: Stress }

pub fn World.steps(self) -> List<PlainStep> { @choices.filter_map(step => step) }

pub fn World.step_list(self) -> Text {
  var text = ""
  for index, step in @steps() {
    sounds = step.marks().map(mark => mark.text).join(" ")
    weight = if step.shifts { "shift" } else { "stay" }
    foot = if step.is_standing { "| standing" } else { "" }
    text.add("s{index} | {step.length.text} | {sounds} | {weight} {foot}\n")
  }

  text
}

// Times since the last beat. No step ever starts on a seventh.
pub table Places | text: Str               | times: [Int] {
  on_beat        | "0"                     | [0]
  straight       | "0, &"                  | [0, 18]
  swung          | "0/5, 2/6, 2/3"         | [0, 12, 24]
  no_sixths      | "0, 1/3, 2/4, 2/3, 1/7" | [0, 12, 18, 24]
  off_beat       | "1/6, 1/3, &, 2/3, 5/6" | [6, 12, 18, 24, 30]
}

// A rule names steps by numbers, which go round and round her list.
pub type PlainRule = starts(Places, [u8?; 2]) | ban(u8, u8, u8?)

fn World.named(self, rule: PlainRule) -> List<Int> {
  picks = match rule {
    :starts(_, names) => names.filter_map(name => name)
    :ban(first, second, third) => [some(first), some(second), third].filter_map(name => name)
  }

  picks.map(pick => Int(pick) % @steps().size)
}

pub fn World.rule_list(self, rules: [PlainRule]) -> Text {
  if @steps().is_empty() { return "" }
  var text = ""
  for rule in rules {
    text.add(match rule {
      :starts(places, _) => "starts | {places.text}"
      :ban(_, _, _) => "never"
    })

    for index in @named(rule) { text.add(" | s{index}") }
    text.add("\n")
  }

  text
}

fn World.keeps(self, rule: PlainRule, run: [Int]) -> Bool {
  named = @named(rule)
  match rule {
    :starts(places, _) => {
      var now = 0
      for index in run {
        is_listed = places.times.has(now % @meter.bar_time % 36)
        if not is_listed and (named.is_empty() or named.has(index)) { return false }
        now += @steps()[index].length.time
      }

      true
    }
    :ban(_, _, _) => {
      rounds = run + run + run
      for at in 0..run.size {
        if rounds[at..at + named.size] == named { return false }
      }

      true
    }
  }
}

// Every run of steps that lasts just this long, in dictionary order.
fn runs(steps: [PlainStep], time: Int) -> List<List<Int>> {
  if time < 0 { return [] }
  if time == 0 { return [[]] }
  var found = List<List<Int>>()
  for index, step in steps {
    for rest in runs(steps, time - step.length.time) { found.push([index] + rest) }
  }

  found
}

fn World.meets_accents(self, danced: [PlainStep]) -> Bool {
  var now = 0, loud = List<Int>()
  for step in danced {
    marks = step.marks()
    for mark in marks {
      if mark is :loud { loud.push(now) }
      now += step.length.time / marks.size
    }
  }

  for bar in 0..@meter.bars {
    if not @stress.each_bar.all(time => loud.has(bar * @meter.bar_time + time)) { return false }
  }

  @stress.first_bar.all(time => loud.has(time))
}

// The phrases that leave the same foot free, or those that don't.
pub fn World.phrases(self, same_foot: Bool, rules: [PlainRule] = []) -> List<List<Int>> {
  steps = @steps()
  runs(steps, @meter.bars * @meter.bar_time).filter(run => {
    danced = run.map(index => steps[index])
    (danced.count(step => step.shifts) % 2 == 0) == same_foot
      and @meets_accents(danced)
      and rules.all(rule => @keeps(rule, run))
  })
}

fn count_text(time_in_bar: Int) -> Text {
  (beat, past) = (time_in_bar / 36 + 1, time_in_bar % 36)
  match past {
    0 => "{beat}"
    18 => "{beat}&"
    else => "{beat}+{past / past.gcd(36)}/{36 / past.gcd(36)}"
  }
}

fn World.is_accented(self, time: Int) -> Bool {
  @stress.each_bar.has(time % @meter.bar_time) or @stress.first_bar.has(time)
}

// The rows that she should be given to dance a phrase from, with one space between words.
pub fn World.chart_rows(self, phrase: [Int], leads_left: Bool) -> List<Text> {
  var rows = List<Text>(), bars_begun = Set<Int>(), now = 0, stands_on_left = not leads_left
  for index in phrase {
    step = @steps()[index]
    bar = now / @meter.bar_time + 1
    foot = if step.is_standing == stands_on_left { "left" } else { "right" }
    var row = if bars_begun.add(bar) { "{bar} " } else { "" }
    row.add("{count_text(now % @meter.bar_time)} {foot} s{index}")
    for mark in step.marks() {
      row.add(if @is_accented(now) { " >{mark.text}" } else { " {mark.text}" })
      now += step.length.time / step.marks().size
    }

    rows.push(row)
    if step.shifts { stands_on_left = not stands_on_left }
  }

  rows
}

// A generated world may have no phrases. These steps have some for every meter and stress.
pub const varied_steps: [PlainStep?; 4] = [
  PlainStep {
    length: :third,
    first: :loud,
    second: none,
    third: none,
    shifts: false,
    is_standing: true,
  },
  PlainStep {
    length: :half,
    first: :loud,
    second: :soft,
    third: :loud,
    shifts: true,
    is_standing: false,
  },
  PlainStep {
    length: :two_thirds,
    first: :soft,
    second: :loud,
    third: none,
    shifts: true,
    is_standing: true,
  },
  PlainStep {
    length: :whole,
    first: :loud,
    second: :silent,
    third: :loud,
    shifts: false,
    is_standing: false,
  },
]
