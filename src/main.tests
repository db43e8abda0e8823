// These tests run the real main on a simulated machine.
import file_details
import system
import server/scenarios {
  check_all_or_nothing, check_concurrent, main_host, read_file, remove_file, run_command,
  start_command, write_file,
}
import ./model { Meter, Stress, World, varied_steps }
import ./samples { mixed_steps, toe_and_step, with_capital_stamp, with_stamp }
import ./commands/helpers {
  Kind, SmallNumber, Writer, deal_and_check, dealt_numbers, no_deal, numbered_phrases, old_record,
  printed, refused, run_in, took_back, unpadded_lines,
}

pub fn with_tool(scene: fn()) {
  scenarios.run(main, autostart: false, files: [("steps.txt", mixed_steps)], scene)
}

test "mark and unmark keep the record by the steps' names" with scenarios {
  with_tool(() => {
    expect run_command("mark 2 --beats 1") == printed("Phrase 2 is practiced: shuffle, hop")
    expect run_command("mark 1 --beats 1") == printed("Phrase 1 is practiced: step, step")
    expect run_command("unmark 2 --beats 1") == printed("Phrase 2 is fresh: shuffle, hop")
    expect run_command("unmark 2 --beats 1").stdout.starts_with("Phrase 2 was already fresh")
    expect run_command("mark 5 --beats 1").exit_code == 1
    expect read_file("practiced.json") == `{"phrases":[["step","step"]]}` + "\n"
  })
}

test "deal gives the last fresh phrase, and only then an old one" with scenarios {
  with_tool(() => {
    for number in [1, 4, 2] { expect run_command("mark {number} --beats 1").exit_code == 0 }
    expect run_command("count --beats 1").stdout.ends_with("4      1\n")
    expect run_command("deal --beats 1") == printed("""
      Phrase 3 leaves the right foot free, so it loops.
      bar  count  foot   step     sounds
        1  1      left   hop      hop
           1+1/3  right  shuffle  (brush) spank

      Fresh phrases left: 0
      """)
    expect run_command("deal --beats 1") == printed("""
      No fresh phrases are left, so here is what you've left alone the longest.

      Phrase 1 leaves the right foot free, so it loops.
      bar  count  foot   step  sounds
        1  1      right  step  step
           1&     left   step  step
      """)
    expect run_command("deal --beats 1 -n 9").stdout.count("Phrase ") == 4
    expect run_command("deal --beats 1 --ending switches") == refused(
      "no phrase that repeats on the other side fits. Try fewer accents, another ending or more steps"
    )
  })
}

test "the number of a dealt phrase shows it, and takes it back" with scenarios {
  music = "--beats 1 --bars 2 --accents 2:1 --lead left"
  ending = each("", "--ending loops", "--ending switches")
  with_tool(() => {
    write_file("steps.txt", with_capital_stamp)
    charts = run_command("deal -n 3 {music} {ending}").stdout.split_text("\n\n")
    expect charts.size == 4
    for chart in charts[..3] {
      number = chart.words().list()[1]
      expect run_command("show {number} {music}") == printed(chart)
      expect run_command("unmark {number} {music}").stdout.starts_with("Phrase {number} is fresh")
    }

    expect read_file("practiced.json")
      == `{"phrases":[],"last_deal":{"fresh":[],"repeats":[]}}` + "\n"
  })
}

test "a deal keeps to the ending and the lead, whether it's fresh or not" with scenarios {
  with_tool(() => {
    write_file("steps.txt", with_stamp)
    options = "--beats 3/2 --ending loops --lead left"
    for footer in [
      "Fresh phrases left that loop: 1\n",
      "Fresh phrases left that loop: 0\n",
      "No fresh phrases that loop are left",
    ] {
      dealt = run_command("deal {options}").stdout
      expect dealt.contains(footer) and dealt.contains("leaves the left foot free, so it loops")
    }
  })
}

test "a deal of loops doesn't say that a fresh switch is gone" with scenarios {
  with_tool(() => {
    write_file("steps.txt", toe_and_step)
    write_file("practiced.json", `{"phrases":[["toe"]]}` + "\n")
    expect run_command("deal --beats 1 --ending loops") == printed("""
      No fresh phrases that loop are left, so here is what you've left alone the longest.

      Phrase 1 leaves the right foot free, so it loops.
      bar  count  foot   step  sounds
        1  1      right  toe   toe
      """)
    expect run_command("deal --beats 1 --ending switches") == printed("""
      Phrase 2 leaves the left foot free, so it repeats on the other side.
      bar  count  foot   step  sounds
        1  1      right  step  step

      Fresh phrases left that repeat on the other side: 0
      """)
  })
}

type Action = deal(SmallNumber) | mark(SmallNumber) | unmark(SmallNumber) | undo
data Turn { stress: Stress, action: Action }

test "the record follows a plain list as the accents change" (meter: Meter, turns: [Turn; 8])
    with scenarios {
  with_tool(() => {
    // `undealt` is what she'd have practiced without her last deal, if she can take one back.
    var danced = List<List<Int>>(), undealt: List<List<Int>>? = none
    for turn in turns {
      world = World { choices: varied_steps, meter, stress: turn.stress }
      phrases = numbered_phrases(world)
      match turn.action {
        :deal(wanted) => {
          undealt = danced
          deal_and_check(world, phrases, wanted, edit danced)
        }
        :mark(number) | :unmark(number) => {
          command = if turn.action is :mark(_) { "mark" } else { "unmark" }
          expect run_in(world, "{command} {number}").exit_code == Int(number > phrases.size)
          if phrases.get(number - 1) is some(chosen) {
            marked: List<List<Int>> = if turn.action is :mark(_) { [chosen] } else { [] }
            danced = danced.filter(phrase => phrase != chosen) + marked
            undealt = undealt.map(earlier => earlier.filter(phrase => phrase != chosen) + marked)
          }
        }
        :undo => if undealt.take() is some(earlier) {
          expect run_command("undo") == took_back("{danced.size - earlier.size}")
          danced = earlier
        } else {
          expect run_command("undo") == no_deal()
        }
      }

      is_fresh = phrases.map(phrase => not danced.has(phrase))
      rows = unpadded_lines(run_in(world, "list -n {phrases.size}"))
      expect rows[1..].map(row => row.contains(" yes ")) == is_fresh
      expect unpadded_lines(run_in(world, "count")).last()
        == "in all {phrases.size} {is_fresh.count(fresh => fresh)}"
    }
  })
}

data Request { kind: Kind, wanted: SmallNumber }

test "what a deal says is left is true of the phrases that it names" (
  meter: Meter,
  requests: [Request; 8],
) with scenarios {
  world = World { choices: varied_steps, meter, stress: :free }
  loop_count = world.phrases(same_foot: true).size
  total = numbered_phrases(world).size
  with_tool(() => {
    var danced = Set<Int>()
    for request in requests {
      kind = request.kind
      var fresh = 0
      for number in 1..=total {
        is_named = kind is :either or (kind is :loops) == (number <= loop_count)
        if is_named and not danced.has(number) { fresh += 1 }
      }

      outcome = run_in(world, "deal -n {request.wanted} {kind.option}")
      hand = dealt_numbers(outcome)
      expect outcome.stdout.lines().filter(line => line.contains("resh phrases")) == [
        if hand.size <= fresh {
          "Fresh phrases left{kind.words}: {fresh - hand.size}"
        } else {
          "No fresh phrases{kind.words} are left, so here is what you've left alone the longest."
        },
      ]
      danced.extend(hand)
    }
  })
}

const readers: List<Text> = ["count --beats 1/2", "count --beats 1", "count --beats 3/2"]

test "two commands at once act as if one ran after the other" (first: Writer, second: Writer)
    with scenarios {
  with_tool(() => {
    expect run_command("mark 1 --beats 3/2").exit_code == 0
    check_concurrent(first.arguments, second.arguments, reads: readers)
  })
}

test "whatever fails, the record is the old one or the new one" with scenarios {
  with_tool(() => {
    expect run_command("mark 1 --beats 3/2").exit_code == 0
    check_all_or_nothing(each(Writer.all).arguments, reads: readers)
  })
}

test "a damaged record is reported, and left as it is" with scenarios {
  damaged = each(
    "",
    `{}`,
    `{"phrases":[["step"`,
    `{"phrases":[],"newer":1}`,
    `{"phrases":[],"last_deal":{}}`,
  )
  with_tool(() => {
    write_file("practiced.json", damaged)
    outcome = run_command(each("mark 1", "unmark 1", "deal", "undo", "count", "list"))
    expect outcome.exit_code == 1 and outcome.stderr.contains("can't be read")
    expect read_file("practiced.json") == damaged
  })
}

test "a record that can't be opened isn't taken for an empty one" with scenarios {
  with_tool(() => {
    write_file("practiced.json/stray", "")
    outcome = run_command(each("mark 1", "unmark 1", "deal", "undo", "count", "list"))
    expect outcome == refused("\"./practiced.json\": it's a folder")
  })
}

test "each folder has its own record" with scenarios {
  with_tool(() => {
    write_file("waltz/steps.txt", "stamp | 1 | stamp | shift")
    expect run_command("mark 1 --beats 1").exit_code == 0
    for beats in 1..=2 {
      expect run_command("deal --beats {beats} --folder waltz").exit_code == 0
    }

    expect read_file("practiced.json") == `{"phrases":[["step","step"]]}` + "\n"
    expect read_file("waltz/practiced.json")
      == `{"phrases":[["stamp"],["stamp","stamp"]],"last_deal":{"fresh":[["stamp","stamp"]],"repeats":[]}}`
        + "\n"
  })
}

test "every command does in another folder just what it does in this one" with scenarios {
  commands = ["mark 1", "count", "list", "show 1", "depends", "unmark 1", "list", "deal", "deal"]
  with_tool(() => {
    write_file("waltz/steps.txt", mixed_steps)
    there = commands.map(command => run_command("{command} --beats 1/2 --folder waltz"))
    expect read_file("practiced.json") is none
    expect there == commands.map(command => run_command("{command} --beats 1/2"))
    expect there.all(outcome => outcome.exit_code == 0)
  })
}

test "a deal whose output is lost stays practiced" with scenarios {
  with_tool(() => {
    process = start_command("deal --beats 1/2")
    process.close_output()
    expect process.wait_for_exit(1m) == 141
    expect read_file("practiced.json")
      == `{"phrases":[["step"]],"last_deal":{"fresh":[["step"]],"repeats":[]}}` + "\n"
  })
}

test "init writes a list that works, and never replaces hers" with scenarios {
  with_tool(() => {
    expect run_command("init --folder new").exit_code == 0
    expect run_command("count --folder new").exit_code == 0
    expect run_command("init").exit_code == 1
    expect read_file("steps.txt") == mixed_steps
  })
}

test "a mistake is explained" with scenarios {
  with_tool(() => {
    expect run_command("count --accents 5") == refused("the accent 5 is outside the bars")
    expect run_command("count --accents 1 --beats 1/9223372036854775807")
      == refused("the lengths are too long or too finely divided to count exactly")
    expect run_command("count --folder nowhere")
      == refused("\"nowhere/steps.txt\" is missing. Run `taps init` to start a list of steps")
    write_file("steps.txt", "# none yet")
    expect run_command("count") == refused("\"./steps.txt\" lists no steps")
    write_file("steps.txt", "\nstep | 1 | step | yes")
    expect run_command("count")
      == refused("\"./steps.txt\", line 2: the fourth column must be shift or stay")
  })
}

test "a wrong option ends with 2" with scenarios {
  option = each("--beats 0", "--beats 3.5", "--bars 0", "--accents x", "--ending x")
  with_tool(() => { expect run_command("count {option}").exit_code == 2 })
}

test "a reader that goes away ends the tool with 141" with scenarios {
  with_tool(() => {
    process = start_command("count")
    process.close_output()
    expect process.wait_for_exit(1m) == 141
  })
}

fn link(at: Str, to: Str) {
  main_host()
    .run_function(() => file_details.make_symlink(system.any_path(to), system.any_path(at)))
}

test "a deal in a folder takes turns with one whose record is a link to its own" with scenarios {
  with_tool(() => {
    for name in ["A", "B"] { write_file("{name}/steps.txt", mixed_steps) }
    write_file("A/practiced.json", old_record)
    link("B/practiced.json", to: "../A/practiced.json")
    check_concurrent("deal --beats 1/2 --folder A", "deal --beats 1/3 --folder B")
  })
}

// The ways to one record, which is kept in A.
table Route     | folder: Str | link_at: Str             | link_to: Str {
  own_folder    | "A"         | ""                       | ""
  linked_folder | "shortcut"  | "shortcut"               | "A"
  from_beside   | "B"         | "B/practiced.json"       | "../A/practiced.json"
  from_above    | "."         | "practiced.json"         | "A/practiced.json"
  from_below    | "A/below"   | "A/below/practiced.json" | "../practiced.json"
  by_two_links  | "C"         | "C/practiced.json"       | "../shortcut/below/practiced.json"
}

test "commands take turns by whatever path they reach the record" with scenarios {
  (first, second) = (each(Route.all), each(Route.all))

  // Each path gets each of the commands, both as the one that's paused and as the other.
  commands = Writer.all.map(writer => "{writer.arguments}") + ["undo"]
  turn = Int(first) + Int(second)
  (paused, meanwhile) = (commands[turn % 4], commands[(turn + 1) % 4])
  with_tool(() => {
    for name in ["A", "A/below", "B", "C"] { write_file("{name}/steps.txt", mixed_steps) }
    for route in Route.all[1..] { link(route.link_at, route.link_to) }
    expect run_command("mark 1 --beats 3/2 --folder A").exit_code == 0
    expect run_command("deal -n 4 --beats 1 --folder A").exit_code == 0
    check_concurrent("{paused} --folder {first.folder}", "{meanwhile} --folder {second.folder}")
  })
}

test "a record that she has moved from under its link isn't started afresh" with scenarios {
  with_tool(() => {
    write_file("kept.json", old_record)
    link("practiced.json", to: "kept.json")
    expect run_command("deal -n 4 --beats 1").exit_code == 0
    remove_file("kept.json")
    for command in ["count", "deal"] {
      expect run_command("{command} --beats 1")
        == refused("practiced.json is a link to nothing: ./practiced.json")
    }

    expect read_file("kept.json") is none
  })
}
