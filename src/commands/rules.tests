// How rules.txt narrows the phrases, and how a bad one is refused.
import server/scenarios { read_file, run_command, write_file }
import ../main { with_tool }
import ../model { Meter, PlainRule, Stress, World, varied_steps }
import ../samples { toe_and_step }
import ./helpers {
  SmallNumber, counting_commands, deal_and_check, expect_refusal, numbered_phrases, printed,
  refused, run_in, unpadded_lines,
}

const starter_steps: [u8] = embed "../starter_steps.txt"

test "the starter's steps are counted under her rules" with scenarios {
  with_tool(() => {
    write_file("steps.txt", starter_steps)
    write_file(
      "rules.txt",
      """
        starts | 0, 1/3, &, 2/3
        starts | 0, & | paradiddle | stamp
        never  | toe | shuffle
        never  | hop | hop | hop
        """,
    )
    expect run_command("count --beats 3 --accents 1") == printed("""
                                phrases  fresh
      loop                        4,860  4,860
      repeat on the other side    4,807  4,807
      in all                      9,667  9,667
      """)
  })
}

test "a never rule holds from the end into the beginning" with scenarios {
  with_tool(() => {
    write_file(
      "steps.txt",
      """
        step | 1 | step | shift
        Heel Drop | 1 | heel | stay | standing
        toe | 1 | toe | stay
        """,
    )
    write_file("rules.txt", "# Too awkward at speed.\n\nNever | TOE | heel   drop\n")
    expect run_command("list --beats 2") == printed("""
      number  ending    fresh  steps
           1  loops     yes    step, step
           2  loops     yes    Heel Drop, Heel Drop
           3  loops     yes    toe, toe
           4  switches  yes    step, Heel Drop
           5  switches  yes    step, toe
           6  switches  yes    Heel Drop, step
           7  switches  yes    toe, step
      """)
  })
}

test "a short phrase goes round as often as a rule needs" with scenarios {
  with_tool(() => {
    write_file(
      "steps.txt",
      """
        leap | 2 | leap | shift
        hop | 1 | hop | stay | standing
        toe | 1/2 | toe | stay
        """,
    )
    write_file("rules.txt", "never | leap | leap | leap\nnever | toe | hop | toe\n")
    expect run_command("list --beats 2") == printed("""
      number  ending  fresh  steps
           1  loops   yes    hop, hop
           2  loops   yes    toe, toe, toe, toe
      """)
  })
}

test "a start goes by the count on the chart, and keeps every line" with scenarios {
  with_tool(() => {
    write_file("steps.txt", "stamp | 1 | stamp | shift\ntoe | 1/2 | toe | stay\n")
    write_file("rules.txt", "starts | 0, 2/4, 1/7\nstarts | 0, 1/3 | stamp\n")
    expect run_command("list --beats 3/2 --bars 2") == printed("""
      number  ending    fresh  steps
           1  loops     yes    stamp, stamp, toe, toe
           2  loops     yes    stamp, toe, stamp, toe
           3  loops     yes    toe, toe, toe, toe, toe, toe
           4  switches  yes    stamp, toe, toe, toe, toe
           5  switches  yes    toe, toe, stamp, toe, toe
           6  switches  yes    toe, toe, toe, stamp, toe
      """)
  })
}

test "depends speaks only of the phrases that keep her rules" with scenarios {
  with_tool(() => {
    write_file(
      "steps.txt",
      """
        stamp | 1 | stamp | shift
        step | 1/2 | step | shift
        toe | 1/2 | toe | stay
        flap | 2/3 | (brush) step | shift
        hop | 1/3 | hop | stay | standing
        """,
    )
    write_file("rules.txt", "never | toe | toe\nnever | step | hop\nstarts | 1/3 | flap\n")
    expect run_command("depends --beats 2") == printed("""
      The most phrases depend on toe and hop (a tie).
      step   phrases  share
      toe         28  62.2%
      hop         28  62.2%
      step        27  60.0%
      stamp       17  37.8%
      flap        13  28.9%
      """)
  })
}

test "show, mark and unmark go by the numbers under her rules" with scenarios {
  with_tool(() => {
    write_file("steps.txt", toe_and_step)
    write_file("rules.txt", "never | toe | toe")
    expect run_command("mark 1 --beats 1") == printed("Phrase 1 is practiced: step")
    expect run_command("mark 1 --beats 1 --no-rules") == printed("Phrase 1 is practiced: toe")
    expect run_command("unmark 1 --beats 1") == printed("Phrase 1 is fresh: step")
    expect run_command("show 2 --beats 1")
      == refused("there's no phrase 2. They're numbered from 1 to 1")
    expect read_file("practiced.json") == `{"phrases":[["toe"]]}` + "\n"
  })
}

test "reordering or repeating rules changes nothing" (meter: Meter, rules: [PlainRule; 3])
    with scenarios {
  world = World { choices: varied_steps, meter, stress: Stress.free }
  with_tool(() => {
    write_file("rules.txt", world.rule_list(rules))
    listed = run_in(world, "list -n 999")
    write_file("rules.txt", world.rule_list(rules.reversed() + rules[1..]))
    expect listed.exit_code == 0 and run_in(world, "list -n 999") == listed
  })
}

test "a practiced phrase that's shut out isn't dealt, and stays practiced" with scenarios {
  with_tool(() => {
    write_file("steps.txt", toe_and_step)
    write_file("rules.txt", "never | toe | toe\n")
    write_file("practiced.json", `{"phrases":[["toe"],["step"]]}` + "\n")
    expect run_command("deal -n 2 --beats 1") == printed("""
      No fresh phrases are left, so here is what you've left alone the longest.

      Phrase 1 leaves the left foot free, so it repeats on the other side.
      bar  count  foot   step  sounds
        1  1      right  step  step
      """)
    expect run_command("list --beats 1 --no-rules") == printed("""
      number  ending    fresh  steps
           1  loops     no     toe
           2  switches  no     step
      """)
  })
}

data RuledTurn { rules: [PlainRule?; 3], wanted: SmallNumber }

test "no change of rules makes a practiced phrase fresh" (meter: Meter, turns: [RuledTurn; 6])
    with scenarios {
  world = World { choices: varied_steps, meter, stress: Stress.free }
  with_tool(() => {
    var danced = List<List<Int>>()
    for turn in turns {
      rules = turn.rules.filter_map(rule => rule)
      write_file("rules.txt", world.rule_list(rules))
      phrases = numbered_phrases(world, rules)
      deal_and_check(world, phrases, turn.wanted, edit danced)

      expect unpadded_lines(run_in(world, "count")).last()
        == "in all {phrases.size} {phrases.count(phrase => not danced.has(phrase))}"
      rows = unpadded_lines(run_in(world, "list -n 999 --no-rules"))
      expect rows[1..].map(row => row.contains(" no "))
        == numbered_phrases(world).map(phrase => danced.has(phrase))
    }
  })
}

test "a bad rule stops every command that counts, unless she says --no-rules" with scenarios {
  rules = "starts | 0\n\nnever | toe | stpe\n"
  with_tool(() => {
    write_file("steps.txt", toe_and_step)
    write_file("rules.txt", rules)
    write_file("new/rules.txt", rules)
    expect run_command("init --folder new").exit_code == 0
    for command in counting_commands {
      expect_refusal("{command} --beats 1", exit_code: 1, words: ["rules.txt", "line 3"])
      expect_refusal("{command} --folder new", exit_code: 1, words: ["rules.txt", "line 3"])
      expect run_command("{command} --beats 1 --no-rules").exit_code == 0
    }

    expect read_file("rules.txt") == rules and read_file("new/rules.txt") == rules
  })
}

test "rules that can't be read aren't taken for none" with scenarios {
  (path, words) = each(("rules.txt", "UTF-8"), ("rules.txt/stray", "it's a folder"))
  with_tool(() => {
    write_file(path, [u8(0xff)])
    expect_refusal("deal", exit_code: 1, words: ["rules.txt", words])
    expect run_command("deal --no-rules").exit_code == 0
  })
}

test "a refusal names rules.txt, however long its path is" with scenarios {
  deep = "{"a".repeat(200)}/".repeat(10)
  (rules, words) = each((copy "starts | 1".bytes, "line 1"), (copy [u8(0xff)][..], "can't be read"))
  with_tool(() => {
    write_file("{deep}steps.txt", toe_and_step)
    write_file("{deep}rules.txt", rules)
    expect_refusal("count --folder {deep}", exit_code: 1, words: ["rules.txt", words])
  })
}

test "a never rule allows 128 beats, and no more" with scenarios {
  with_tool(() => {
    write_file("steps.txt", toe_and_step)
    write_file("rules.txt", "never | toe | toe")
    for music in ["--bars 32", "--beats 128", "--beats 128/3 --bars 3"] {
      expect run_command("show 1 {music}").exit_code == 0
    }

    for music in ["--bars 33", "--beats 129", "--beats 42+67/100 --bars 3"] {
      for command in counting_commands {
        expect_refusal("{command} {music}", exit_code: 1, words: ["rules.txt", "128"])
      }
    }

    expect run_command("count --bars 33 --no-rules").exit_code == 0
    write_file("rules.txt", "starts | 0")
    expect run_command("count --bars 33").exit_code == 0
  })
}
