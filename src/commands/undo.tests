// Taking back a deal.
import server/scenarios {
  check_all_or_nothing, check_concurrent, read_file, run_command, write_file,
}
import ../main { with_tool }
import ../samples { mixed_steps, only_step, step_and_stamp, tip_and_step, toe_and_step, with_stamp }
import ./helpers { Writer, dealt_numbers, no_deal, printed, refused, took_back, unpadded_lines }

test "undo takes back the last deal that wasn't refused, and only once" with scenarios {
  record = `{"phrases":[["step","step"]]}` + "\n"
  with_tool(() => {
    write_file("cellar/steps.txt", step_and_stamp)
    write_file("cellar/practiced.json", record)
    write_file("cellar/rules.txt", "sometimes | stamp\n")
    expect run_command("undo --folder cellar") == no_deal()
    expect run_command("deal --beats 2 --no-rules --folder cellar") == printed("""
      Phrase 2 leaves the left foot free, so it repeats on the other side.
      bar  count  foot   step   sounds
        1  1      right  stamp  stamp

      Fresh phrases left: 0
      """)
    expect run_command("deal --beats 1/3 --no-rules --folder cellar")
      == refused("no phrase fits. Try fewer accents, another ending or more steps")
    expect run_command("undo --folder cellar") == took_back("1")
    expect run_command("undo --folder cellar") == no_deal()
    expect run_command("list --beats 2 --no-rules --folder cellar") == printed("""
      number  ending    fresh  steps
           1  loops     no     step, step
           2  switches  yes    stamp
      """)
    expect read_file("cellar/practiced.json") == record
  })
}

test "undo needs no options, steps or rules, however large the hand was" with scenarios {
  with_tool(() => {
    expect run_command("deal -n 1000 --bars 2 --accents 1").exit_code == 0
    write_file("steps.txt", [u8(0xff)])
    write_file("rules.txt/stray", "")
    expect run_command("undo") == took_back("1,000")
    expect read_file("practiced.json") == `{"phrases":[]}` + "\n"
  })
}

test "each folder has its own last deal" with scenarios {
  with_tool(() => {
    write_file("waltz/steps.txt", mixed_steps)
    expect run_command("deal -n 2").exit_code == 0
    expect run_command("undo --folder waltz") == no_deal()
    expect run_command("deal -n 3 --folder waltz").exit_code == 0
    expect run_command("undo") == took_back("2")
    expect run_command("undo --folder waltz") == took_back("3")
  })
}

test "an undo that's refused writes nothing" with scenarios {
  typed = `{ "phrases": [["STEP"]] }`
  with_tool(() => {
    expect run_command("undo") == no_deal() and read_file("practiced.json") is none
    expect run_command("undo --folder nowhere") == no_deal()
    write_file("practiced.json", typed)
    expect run_command("undo") == no_deal() and read_file("practiced.json") == typed
  })
}

test "undo keeps what she has marked since, and doesn't count what she has unmarked"
    with scenarios {
  with_tool(() => {
    for command in ["deal -n 4", "mark 1", "unmark 2"] {
      expect run_command("{command} --beats 1").exit_code == 0
    }

    expect run_command("mark 1 --beats 1/3").exit_code == 0
    expect run_command("undo") == took_back("2")
    expect read_file("practiced.json") == `{"phrases":[["step","step"],["hop"]]}` + "\n"
  })
}

test "a deal's repeats stay practiced, and the deal before it stands" with scenarios {
  earlier = each(3, 4)
  with_tool(() => {
    expect run_command("deal -n {earlier} --beats 1").exit_code == 0
    expect run_command("deal -n 1000 --beats 1").exit_code == 0
    expect run_command("undo") == took_back("{4 - earlier}")
    expect run_command("undo") == no_deal()
    expect unpadded_lines(run_command("count --beats 1")).last() == "in all 4 {4 - earlier}"
  })
}

// Leaves a last deal of one repeat and three fresh phrases.
fn deal_a_mixed_hand() {
  expect run_command("mark 1 --beats 1").exit_code == 0
  expect run_command("mark 1 --beats 3/2").exit_code == 0
  expect run_command("deal -n 4 --beats 1").exit_code == 0
}

test "no command but a deal that's made changes which deal is the last" with scenarios {
  with_tool(() => {
    deal_a_mixed_hand()
    for command in ["count", "list", "show 1", "depends", "mark 1", "unmark 1", "unmark 1"] {
      expect run_command(command).exit_code == 0
    }

    for command in ["init", "deal --accents 5", "deal --beats 1 --ending switches", "mark 0"] {
      expect run_command(command).exit_code == 1
    }

    for command in ["deal -n 0", "undo 2", "undo --beats 6/8", "undo --bars 1001"] {
      expect run_command(command).exit_code == 2
    }

    expect run_command("undo") == took_back("3")
  })
}

test "whatever fails, an undo is saved whole or not at all" with scenarios {
  with_tool(() => {
    deal_a_mixed_hand()
    check_all_or_nothing("undo")
  })
}

test "an undo takes turns with any other change to the record" with scenarios {
  other = each(Writer.all.map(writer => "{writer.arguments}") + ["undo"])
  (first, second) = each(("undo", other[..]), (other[..], "undo"))
  with_tool(() => {
    deal_a_mixed_hand()
    check_concurrent(first, second)
  })
}

fn edit_record(from: Str, to: Str) {
  record = read_file("practiced.json") else panic("she has a record")
  write_file("practiced.json", record.replace(from, to))
}

test "an undo puts the repeats back among what she has left alone the longest" with scenarios {
  with_tool(() => {
    write_file("steps.txt", with_stamp)
    for number in [3, 5, 1, 4, 2] { expect run_command("mark {number} --beats 1").exit_code == 0 }
    expect dealt_numbers(run_command("deal -n 3 --beats 1 --ending loops")) == [3, 1, 4]
    expect run_command("mark 1 --beats 1").exit_code == 0
    edit_record("hop", "HOP")
    expect run_command("undo") == took_back("0")
    expect dealt_numbers(run_command("deal -n 5 --beats 1")) == [3, 5, 4, 2, 1]
  })
}

// She has practiced toe, and is then dealt step and stamp.
table Renaming    | from: Str | to: Str | made_fresh: Str | phrases_left: Str {
  to_a_new_name   | "step"    | " Walk" | "2"             | `["toe"]`
  within_the_hand | "step"    | "STAMP" | "1"             | `["toe"]`
  into_the_hand   | "toe"     | "Step"  | "1"             | `["step"],["step"]`
  out_of_the_hand | "step"    | "toe"   | "1"             | `["toe"],["toe"]`
}

test "undo follows a step that she renames in the record" with scenarios {
  renaming = each(Renaming.all)
  with_tool(() => {
    write_file("steps.txt", "{toe_and_step}stamp | 1 | stamp | shift")
    expect run_command("mark 1 --beats 1").exit_code == 0
    expect run_command("deal -n 2 --beats 1").exit_code == 0
    edit_record(renaming.from, renaming.to)
    expect run_command("undo") == took_back(renaming.made_fresh)
    expect read_file("practiced.json") == `{"phrases":[` + renaming.phrases_left + "]}\n"
  })
}

test "a phrase that's listed twice goes by its last place, even after an undo" with scenarios {
  with_tool(() => {
    write_file("steps.txt", tip_and_step)
    write_file("practiced.json", `{"phrases":[["tip"],["step"],["Tip"]]}` + "\n")
    expect run_command("deal -n 2 --beats 1") == printed("""
      No fresh phrases are left, so here is what you've left alone the longest.

      Phrase 2 leaves the left foot free, so it repeats on the other side.
      bar  count  foot   step  sounds
        1  1      right  step  step

      Phrase 1 leaves the right foot free, so it loops.
      bar  count  foot   step  sounds
        1  1      right  tip   toe
      """)
    expect run_command("undo") == took_back("0")
    expect dealt_numbers(run_command("deal --beats 1")) == [2]
  })
}

test "taking back the deal that listed a phrase again makes it the oldest" with scenarios {
  with_tool(() => {
    write_file("steps.txt", tip_and_step)
    write_file(
      "practiced.json",
      `{"phrases":[["tip"],["step"],["tip"]],"last_deal":{"fresh":[["tip"]],"repeats":[]}}` + "\n",
    )
    expect run_command("undo") == took_back("0")
    expect dealt_numbers(run_command("deal --beats 1")) == [1]
  })
}

test "undo restores the order from a last deal that lists a repeat twice" with scenarios {
  repeats = ["tip", "step", "tip"].map(name => `{"phrase":["` + name + `"],"place":0}`).join(",")
  with_tool(() => {
    write_file("steps.txt", tip_and_step)
    write_file(
      "practiced.json",
      `{"phrases":[["tip"],["step"]],"last_deal":{"fresh":[],"repeats":[` + repeats + "]}}",
    )
    expect run_command("undo") == took_back("0")
    expect dealt_numbers(run_command("deal -n 2 --beats 1")) == [2, 1]
  })
}

test "an undo doesn't move a mark that a rename has turned into a dealt phrase" with scenarios {
  with_tool(() => {
    write_file("steps.txt", "{tip_and_step}toe | 1 | toe | stay")
    expect run_command("mark 2 --beats 1").exit_code == 0
    expect dealt_numbers(run_command("deal --beats 1 --ending loops")) == [1]
    for number in [3, 2] { expect run_command("mark {number} --beats 1").exit_code == 0 }
    edit_record("toe", "Tip")
    expect run_command("undo") == took_back("0")
    expect dealt_numbers(run_command("deal -n 3 --beats 1")) == [2, 3, 1]
  })
}

test "a dealt phrase that's also among her later marks stays the newest" with scenarios {
  with_tool(() => {
    write_file("steps.txt", "tip | 1 | toe | stay\nheel | 1 | heel | stay | standing\n{only_step}")
    write_file(
      "practiced.json",
      `{"phrases":[["tip"],["heel"],["step"],["tip"]],`
        + `"last_deal":{"fresh":[["tip"],["heel"]],"repeats":[],"marked":[["step"],["tip"]]}}`,
    )
    expect run_command("undo") == took_back("1")
    expect run_command("deal -n 3 --beats 1") == printed("""
      Phrase 2 leaves the right foot free, so it loops.
      bar  count  foot  step  sounds
        1  1      left  heel  heel

      No fresh phrases are left, so here is what you've left alone the longest.

      Phrase 3 leaves the left foot free, so it repeats on the other side.
      bar  count  foot   step  sounds
        1  1      right  step  step

      Phrase 1 leaves the right foot free, so it loops.
      bar  count  foot   step  sounds
        1  1      right  tip   toe
      """)
  })
}
