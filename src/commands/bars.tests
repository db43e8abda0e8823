// The length of a bar, and the limits on the length of a phrase.
import server/scenarios { read_file, run_command, write_file }
import ../main { with_tool }
import ../samples { only_step, toe_and_step }
import ./helpers { every_command, expect_refusal, printed, unpadded_lines }

test "a bar can be a whole number plus a fraction" with scenarios {
  with_tool(() => {
    write_file("steps.txt", "step | 1 | step | shift\ntoe | 3/4 | toe | stay\n")
    expect run_command("count --beats 1+3/4") == printed("""
                                phrases  fresh
      loop                            0      0
      repeat on the other side        2      2
      in all                          2      2
      """)
  })
}

test "a time signature isn't taken for a fraction" with scenarios {
  with_tool(() => {
    write_file("steps.txt", toe_and_step)
    outcome = run_command(each("deal --beats 4/4", "count --beats 3/4"))
    expect outcome.exit_code == 2 and outcome.stdout == ""
    expect outcome.stderr.contains("time signature") and outcome.stderr.contains("3 for a waltz")
    expect read_file("practiced.json") is none
  })
}

test "every command refuses a time signature" with scenarios {
  with_tool(() => {
    for command in every_command {
      expect_refusal("{command} --beats 6/8", exit_code: 2, words: ["time signature"])
    }
  })
}

test "a bar is as long as she wrote it, or it's refused" with scenarios {
  whole: Int? = each(none, 0, 2)
  bottom = each(1, 2, 3, 4, 5, 6, 8, 12, 16, 32)
  with_tool(() => {
    write_file("steps.txt", "tick | 1/{bottom} | tick | stay")
    for top in 0..=17 {
      fraction = "{top}/{bottom}"
      written = if whole is some(beats) { "{beats}+{fraction}" } else { fraction }
      command = "deal --beats {written}"
      ticks = (whole else 0) * bottom + top
      if written == "2/2" or [4, 8, 16].any(note => written == "{top}/{note}") {
        expect_refusal(command, exit_code: 2, words: ["time signature"])
      } else if ticks == 0 or (whole is not none and top >= bottom) {
        expect_refusal(command, exit_code: 2, words: ["--beats must be"])
      } else {
        expect run_command(command).stdout.lines().count(row => row.ends_with(" tick")) == ticks
      }
    }
  })
}

test "a phrase has at most 1,000 bars, and at most 4,000 beats" with scenarios {
  with_tool(() => {
    write_file("steps.txt", only_step)
    expect_refusal("count --beats 1 --bars 1001", exit_code: 2, words: ["1,000"])
    expect_refusal("count --beats 5 --bars 801", exit_code: 2, words: ["4,000"])
    expect run_command("count --bars 1000") == printed("""
                                phrases  fresh
      loop                            1      1
      repeat on the other side        0      0
      in all                          1      1
      """)
  })
}

test "the longest phrase is counted, however it's split into bars" with scenarios {
  bars = each(1, 2, 3, 7, 801, 999, 1000)
  with_tool(() => {
    write_file("steps.txt", "hold | 4000 | - | stay")

    // The phrase has exactly 4,000 beats, and then a 99th of a beat more.
    bottom = bars * 99
    for extra in 0..=1 {
      top = 4000 * 99 + extra
      for beats in ["{top}/{bottom}", "{top / bottom}+{top % bottom}/{bottom}"] {
        command = "count --bars {bars} --beats {beats}"
        if extra == 0 {
          expect unpadded_lines(run_command(command)).last() == "in all 1 1"
        } else {
          expect_refusal(command, exit_code: 2, words: ["4,000"])
        }
      }
    }
  })
}

table Runaway      | options: Str                                  | limit: Str {
  short_bars       | "--bars 1001 --beats 1/3"                     | "1,000"
  over_both        | "--bars 4000"                                 | "1,000"
  huge_bars        | "--bars 9223372036854775807"                  | "1,000"
  unreadable_bars  | "--bars 99999999999999999999"                 | "1,000"
  one_bar          | "--beats 4001"                                | "4,000"
  huge_product     | "--bars 1000 --beats 9223372036854775807"     | "4,000"
  huge_mixed       | "--beats 9223372036854775807+1/2"             | "4,000"
  unreadable_beats | "--beats 99999999999999999999"                | "4,000"
  barely_over      | "--bars 1000 --beats 4+1/1000000000000000000" | "4,000"
}

test "every command refuses a phrase that's too long, and names the limit" with scenarios {
  runaway = each(Runaway.all)
  with_tool(() => {
    for command in every_command {
      expect_refusal("{command} {runaway.options}", exit_code: 2, words: [runaway.limit])
    }
  })
}
