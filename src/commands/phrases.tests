// The commands that look at phrases: count, list, show and depends.
import server/scenarios { read_file, run_command, write_file }
import ../main { with_tool }
import ../model { Meter, Stress, World, varied_steps }
import ../samples { swung_steps, with_capital_stamp, with_stamp }
import ./helpers { numbered_phrases, printed, run_in, unpadded_lines }

test "count gives the phrases with each ending" with scenarios {
  with_tool(() => {
    expect run_command("count --beats 3/2") == printed("""
                                phrases  fresh
      loop                            0      0
      repeat on the other side       11     11
      in all                         11     11
      """)
    expect run_command("count --beats 1 --accents 1 --accents 1+1/3 --ending loops") == printed("""
            phrases  fresh
      loop        1      1
      """)
  })
}

test "list goes through the numbers a page at a time" with scenarios {
  with_tool(() => {
    write_file("steps.txt", with_capital_stamp)
    expect run_command("mark 2 --beats 1").exit_code == 0
    expect run_command("list --beats 1 -n 2") == printed("""
      number  ending  fresh  steps
           1  loops   yes    step, step
           2  loops   no     shuffle, hop
      For more, add --from 3
      """)
    expect run_command("list --beats 1 --from 4 --ending loops") == printed("""
      number  ending  fresh  steps
           4  loops   yes    hop, hop, hop
      """)
    expect run_command("list --beats 1 --ending switches") == printed("""
      number  ending    fresh  steps
           5  switches  yes    Stamp
      """)
    expect run_command("list --beats 1 --from 6") == printed("There are no phrases to list.")
  })
}

test "show writes out the counts, the feet and the accents" with scenarios {
  with_tool(() => {
    expect run_command("show 3 --beats 1 --bars 2 --accents 1+1/3 --lead left") == printed("""
      Phrase 3 leaves the left foot free, so it loops.
      bar  count  foot   step     sounds
        1  1      left   shuffle  (brush) >spank
           1+2/3  right  hop      hop
        2  1      right  hop      hop
           1+1/3  right  hop      >hop
           1+2/3  right  hop      hop
      """)
    expect run_command("show 2 --beats 3/2") == printed("""
      Phrase 2 leaves the left foot free, so it repeats on the other side.
      bar  count  foot   step     sounds
        1  1      right  step     step
           1&     left   shuffle  (brush) spank
           2+1/6  right  hop      hop
      """)
  })
}

test "a chart follows a step across a bar line" with scenarios {
  with_tool(() => {
    write_file("steps.txt", swung_steps)
    expect run_command("show 21 --beats 1 --bars 2 --accents 2:1 --lead left") == printed("""
      Phrase 21 leaves the right foot free, so it repeats on the other side.
      bar  count  foot   step        sounds
        1  1      right  hop         hop
           1+1/3  left   swung flap  (brush) - >step
        2  1+1/3  right  shuffle     (brush) spank
      """)
  })
}

test "each chart has the model's counts, feet and accents" with scenarios {
  world = World { choices: varied_steps, meter: each(Meter.all), stress: each(Stress.all) }
  loop_count = world.phrases(same_foot: true).size
  phrases = numbered_phrases(world)
  expect not phrases.is_empty()
  with_tool(() => {
    for index, phrase in phrases {
      (lead, other) = if index % 2 == 0 { ("left", "right") } else { ("right", "left") }
      lines = unpadded_lines(run_in(world, "show {index + 1} --lead {lead}"))
      expect lines[0]
        == if index < loop_count {
          "Phrase {index + 1} leaves the {lead} foot free, so it loops."
        } else {
          "Phrase {index + 1} leaves the {other} foot free, so it repeats on the other side."
        }

      expect lines[2..] == world.chart_rows(phrase, leads_left: lead == "left")
    }
  })
}

test "depends names the most needed step, or those that tie" with scenarios {
  with_tool(() => {
    expect run_command("depends --beats 1") == printed("""
      The most phrases depend on hop.
      step     phrases  share
      hop            3  75.0%
      shuffle        2  50.0%
      step           1  25.0%
      """)
    expect run_command("depends --beats 5/6").stdout.contains("on step and hop (a tie).")
    expect run_command("depends --beats 1 --ending switches")
      == printed("No phrase that repeats on the other side fits, so none depends on any step.")
  })
}

test "depends counts only the phrases with the ending" with scenarios {
  with_tool(() => {
    write_file("steps.txt", with_stamp)
    expect run_command("depends --beats 3/2 --ending loops") == printed("""
      The most phrases depend on step and stamp (a tie).
      step     phrases  share
      step           2   100%
      stamp          2   100%
      shuffle        0     0%
      hop            0     0%
      """)
  })
}

test "show, mark and unmark take any number, whatever the ending" with scenarios {
  with_tool(() => {
    command = "{each("show", "mark", "unmark")} 2 --beats 1"
    narrowed = run_command("{command} --ending switches")
    expect narrowed.exit_code == 0 and narrowed == run_command(command)
  })
}

test "looking at phrases doesn't make them practiced" with scenarios {
  with_tool(() => {
    expect run_command(each("show 1", "list", "count", "depends")).exit_code == 0
    expect read_file("practiced.json") is none
  })
}
