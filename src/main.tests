// These tests run the real main on a simulated machine.
import file_details
import system
import server/scenarios {
  check_concurrent, main_host, read_file, remove_file, run_command, start_command, write_file,
}
import ./samples { mixed_steps }
import ./commands/helpers { Writer, old_record, refused }

pub fn with_tool(scene: fn()) {
  scenarios.run(main, autostart: false, files: [("steps.txt", mixed_steps)], scene)
}

test "each folder has its own record" with scenarios {
  with_tool(() => {
    write_file("waltz/steps.txt", "stamp | 1 | stamp | shift")
    expect run_command("mark 1 --beats 1").exit_code == 0
    for beats in 1..=2 {
      expect run_command("deal --beats {beats} --folder waltz").exit_code == 0
    }

    expect read_file("practiced.json") == `{"phrases":[["step","step"]]}` + "\n"
    expect read_file("waltz/practiced.json")
      == `{"phrases":[["stamp"],["stamp","stamp"]],"last_deal":{"fresh":[["stamp","stamp"]],"repeats":[]}}`
        + "\n"
  })
}

test "every command does in another folder just what it does in this one" with scenarios {
  commands = ["mark 1", "count", "list", "show 1", "depends", "unmark 1", "list", "deal", "deal"]
  with_tool(() => {
    write_file("waltz/steps.txt", mixed_steps)
    there = commands.map(command => run_command("{command} --beats 1/2 --folder waltz"))
    expect read_file("practiced.json") is none
    expect there == commands.map(command => run_command("{command} --beats 1/2"))
    expect there.all(outcome => outcome.exit_code == 0)
  })
}

test "init writes a list that works, and never replaces hers" with scenarios {
  with_tool(() => {
    expect run_command("init --folder new").exit_code == 0
    expect run_command("count --folder new").exit_code == 0
    expect run_command("init").exit_code == 1
    expect read_file("steps.txt") == mixed_steps
  })
}

test "a mistake is explained" with scenarios {
  with_tool(() => {
    expect run_command("count --accents 5") == refused("the accent 5 is outside the bars")
    expect run_command("count --accents 1 --beats 1/9223372036854775807")
      == refused("the lengths are too long or too finely divided to count exactly")
    expect run_command("count --folder nowhere")
      == refused("\"nowhere/steps.txt\" is missing. Run `taps init` to start a list of steps")
    write_file("steps.txt", "# none yet")
    expect run_command("count") == refused("\"./steps.txt\" lists no steps")
    write_file("steps.txt", "\nstep | 1 | step | yes")
    expect run_command("count")
      == refused("\"./steps.txt\", line 2: the fourth column must be shift or stay")
  })
}

test "a wrong option ends with 2" with scenarios {
  option = each("--beats 0", "--beats 3.5", "--bars 0", "--accents x", "--ending x")
  with_tool(() => { expect run_command("count {option}").exit_code == 2 })
}

test "a reader that goes away ends the tool with 141" with scenarios {
  with_tool(() => {
    process = start_command("count")
    process.close_output()
    expect process.wait_for_exit(1m) == 141
  })
}

fn link(at: Str, to: Str) {
  main_host()
    .run_function(() => file_details.make_symlink(system.any_path(to), system.any_path(at)))
}

test "a deal in a folder takes turns with one whose record is a link to its own" with scenarios {
  with_tool(() => {
    for name in ["A", "B"] { write_file("{name}/steps.txt", mixed_steps) }
    write_file("A/practiced.json", old_record)
    link("B/practiced.json", to: "../A/practiced.json")
    check_concurrent("deal --beats 1/2 --folder A", "deal --beats 1/3 --folder B")
  })
}

// The ways to one record, which is kept in A.
table Route     | folder: Str | link_at: Str             | link_to: Str {
  own_folder    | "A"         | ""                       | ""
  linked_folder | "shortcut"  | "shortcut"               | "A"
  from_beside   | "B"         | "B/practiced.json"       | "../A/practiced.json"
  from_above    | "."         | "practiced.json"         | "A/practiced.json"
  from_below    | "A/below"   | "A/below/practiced.json" | "../practiced.json"
  by_two_links  | "C"         | "C/practiced.json"       | "../shortcut/below/practiced.json"
}

test "commands take turns by whatever path they reach the record" with scenarios {
  (first, second) = (each(Route.all), each(Route.all))

  // Each path gets each of the commands, both as the one that's paused and as the other.
  commands = Writer.all.map(writer => "{writer.arguments}") + ["undo"]
  turn = Int(first) + Int(second)
  (paused, meanwhile) = (commands[turn % 4], commands[(turn + 1) % 4])
  with_tool(() => {
    for name in ["A", "A/below", "B", "C"] { write_file("{name}/steps.txt", mixed_steps) }
    for route in Route.all[1..] { link(route.link_at, route.link_to) }
    expect run_command("mark 1 --beats 3/2 --folder A").exit_code == 0
    expect run_command("deal -n 4 --beats 1 --folder A").exit_code == 0
    check_concurrent("{paused} --folder {first.folder}", "{meanwhile} --folder {second.folder}")
  })
}

test "a record that she has moved from under its link isn't started afresh" with scenarios {
  with_tool(() => {
    write_file("kept.json", old_record)
    link("practiced.json", to: "kept.json")
    expect run_command("deal -n 4 --beats 1").exit_code == 0
    remove_file("kept.json")
    for command in ["count", "deal"] {
      expect run_command("{command} --beats 1")
        == refused("practiced.json is a link to nothing: ./practiced.json")
    }

    expect read_file("kept.json") is none
  })
}
