// These tests run the real main on a simulated machine. Here are those of `init` and of the command
// line as a whole. Each other subject has a file in commands/.
import server/scenarios { read_file, remove_file, run_command, start_command, write_file }
import ./samples { mixed_steps }
import ./commands/helpers { printed, refused, took_back }

// Runs a scene in a folder whose steps.txt has `mixed_steps`.
pub fn with_tool(scene: fn()) {
  scenarios.run(main, autostart: false, files: [("steps.txt", mixed_steps)], scene)
}

test "README.md's first session runs as it's shown" with scenarios {
  with_tool(() => {
    remove_file("steps.txt")
    expect run_command("init")
      == printed("Wrote steps.txt. Put your own steps in it, and then try `taps count`.")
    expect run_command("count --accents 1,2&,4") == printed("""
                                phrases    fresh
      loop                      181,935  181,935
      repeat on the other side  181,935  181,935
      in all                    363,870  363,870
      """)
    expect run_command("deal --accents 1,2&,4").stdout
      .ends_with("\n\nFresh phrases left: 363,869\n")
    expect run_command("show 222099 --accents 1,2&,4") == printed("""
      Phrase 222099 leaves the left foot free, so it repeats on the other side.
      bar  count  foot   step         sounds
        1  1      right  ball change  >ball step
           2      right  paradiddle   dig (spank) >ball heel
           3      left   step         step
           3&     right  step         step
           4      left   toe          >toe
           4+1/3  left   shuffle      (brush) spank
      """)
    expect run_command("undo") == took_back("1")
  })
}

test "init writes a list that works, and never replaces hers" with scenarios {
  with_tool(() => {
    expect run_command("init --folder new").exit_code == 0
    expect run_command("count --folder new").exit_code == 0
    expect run_command("init").exit_code == 1
    expect read_file("steps.txt") == mixed_steps
  })
}

test "a mistake is explained" with scenarios {
  with_tool(() => {
    expect run_command("count --accents 5") == refused("the accent 5 is outside the bars")
    expect run_command("count --accents 1 --beats 1/9223372036854775807")
      == refused("the lengths are too long or too finely divided to count exactly")
    expect run_command("count --folder nowhere")
      == refused("\"nowhere/steps.txt\" is missing. Run `taps init` to start a list of steps")
    write_file("steps.txt", "# none yet")
    expect run_command("count") == refused("\"./steps.txt\" lists no steps")
    write_file("steps.txt", "\nstep | 1 | step | yes")
    expect run_command("count")
      == refused("\"./steps.txt\", line 2: the fourth column must be shift or stay")
  })
}

test "a wrong option ends with 2" with scenarios {
  option = each("--beats 0", "--beats 3.5", "--bars 0", "--accents x", "--ending x")
  with_tool(() => { expect run_command("count {option}").exit_code == 2 })
}

test "a reader that goes away ends the tool with 141" with scenarios {
  with_tool(() => {
    process = start_command("count")
    process.close_output()
    expect process.wait_for_exit(1m) == 141
  })
}
