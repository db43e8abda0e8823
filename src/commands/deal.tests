// What a deal gives, and what it says is left.
import server/scenarios { read_file, run_command, start_command, write_file }
import ../main { with_tool }
import ../model { Meter, World, varied_steps }
import ../samples { toe_and_step, with_capital_stamp, with_stamp }
import ./helpers { Kind, SmallNumber, dealt_numbers, numbered_phrases, printed, refused, run_in }

test "deal gives the last fresh phrase, and only then an old one" with scenarios {
  with_tool(() => {
    for number in [1, 4, 2] { expect run_command("mark {number} --beats 1").exit_code == 0 }
    expect run_command("count --beats 1").stdout.ends_with("4      1\n")
    expect run_command("deal --beats 1") == printed("""
      Phrase 3 leaves the right foot free, so it loops.
      bar  count  foot   step     sounds
        1  1      left   hop      hop
           1+1/3  right  shuffle  (brush) spank

      Fresh phrases left: 0
      """)
    expect run_command("deal --beats 1") == printed("""
      No fresh phrases are left, so here is what you've left alone the longest.

      Phrase 1 leaves the right foot free, so it loops.
      bar  count  foot   step  sounds
        1  1      right  step  step
           1&     left   step  step
      """)
    expect run_command("deal --beats 1 -n 9").stdout.count("Phrase ") == 4
    expect run_command("deal --beats 1 --ending switches") == refused(
      "no phrase that repeats on the other side fits. Try fewer accents, another ending or more steps"
    )
  })
}

test "the number of a dealt phrase shows it, and takes it back" with scenarios {
  music = "--beats 1 --bars 2 --accents 2:1 --lead left"
  ending = each("", "--ending loops", "--ending switches")
  with_tool(() => {
    write_file("steps.txt", with_capital_stamp)
    charts = run_command("deal -n 3 {music} {ending}").stdout.split_text("\n\n")
    expect charts.size == 4
    for chart in charts[..3] {
      number = chart.words().list()[1]
      expect run_command("show {number} {music}") == printed(chart)
      expect run_command("unmark {number} {music}").stdout.starts_with("Phrase {number} is fresh")
    }

    expect read_file("practiced.json")
      == `{"phrases":[],"last_deal":{"fresh":[],"repeats":[]}}` + "\n"
  })
}

test "a deal keeps to the ending and the lead, whether it's fresh or not" with scenarios {
  with_tool(() => {
    write_file("steps.txt", with_stamp)
    options = "--beats 3/2 --ending loops --lead left"
    for footer in [
      "Fresh phrases left that loop: 1\n",
      "Fresh phrases left that loop: 0\n",
      "No fresh phrases that loop are left",
    ] {
      dealt = run_command("deal {options}").stdout
      expect dealt.contains(footer) and dealt.contains("leaves the left foot free, so it loops")
    }
  })
}

test "a deal of loops doesn't say that a fresh switch is gone" with scenarios {
  with_tool(() => {
    write_file("steps.txt", toe_and_step)
    write_file("practiced.json", `{"phrases":[["toe"]]}` + "\n")
    expect run_command("deal --beats 1 --ending loops") == printed("""
      No fresh phrases that loop are left, so here is what you've left alone the longest.

      Phrase 1 leaves the right foot free, so it loops.
      bar  count  foot   step  sounds
        1  1      right  toe   toe
      """)
    expect run_command("deal --beats 1 --ending switches") == printed("""
      Phrase 2 leaves the left foot free, so it repeats on the other side.
      bar  count  foot   step  sounds
        1  1      right  step  step

      Fresh phrases left that repeat on the other side: 0
      """)
  })
}

data Request { kind: Kind, wanted: SmallNumber }

test "what a deal says is left is true of the phrases that it names" (
  meter: Meter,
  requests: [Request; 8],
) with scenarios {
  world = World { choices: varied_steps, meter, stress: :free }
  loop_count = world.phrases(same_foot: true).size
  total = numbered_phrases(world).size
  with_tool(() => {
    var danced = Set<Int>()
    for request in requests {
      kind = request.kind
      var fresh = 0
      for number in 1..=total {
        is_named = kind is :either or (kind is :loops) == (number <= loop_count)
        if is_named and not danced.has(number) { fresh += 1 }
      }

      outcome = run_in(world, "deal -n {request.wanted} {kind.option}")
      hand = dealt_numbers(outcome)
      expect outcome.stdout.lines().filter(line => line.contains("resh phrases")) == [
        if hand.size <= fresh {
          "Fresh phrases left{kind.words}: {fresh - hand.size}"
        } else {
          "No fresh phrases{kind.words} are left, so here is what you've left alone the longest."
        },
      ]
      danced.extend(hand)
    }
  })
}

test "a deal whose output is lost stays practiced" with scenarios {
  with_tool(() => {
    process = start_command("deal --beats 1/2")
    process.close_output()
    expect process.wait_for_exit(1m) == 141
    expect read_file("practiced.json")
      == `{"phrases":[["step"]],"last_deal":{"fresh":[["step"]],"repeats":[]}}` + "\n"
  })
}
