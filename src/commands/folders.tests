// Other folders, and records that are links. The simulated machine has no limits, so test/links.sh
// has the links that those refuse.
import file_details
import system
import server/scenarios {
  check_concurrent, main_host, read_file, remove_file, run_command, write_file,
}
import ../main { with_tool }
import ../samples { mixed_steps }
import ./helpers { Writer, old_record, refused }

test "each folder has its own record" with scenarios {
  with_tool(() => {
    write_file("waltz/steps.txt", "stamp | 1 | stamp | shift")
    expect run_command("mark 1 --beats 1").exit_code == 0
    for beats in 1..=2 {
      expect run_command("deal --beats {beats} --folder waltz").exit_code == 0
    }

    expect read_file("practiced.json") == `{"phrases":[["step","step"]]}` + "\n"
    expect read_file("waltz/practiced.json")
      == `{"phrases":[["stamp"],["stamp","stamp"]],"last_deal":{"fresh":[["stamp","stamp"]],"repeats":[]}}`
        + "\n"
  })
}

test "every command does in another folder just what it does in this one" with scenarios {
  commands = ["mark 1", "count", "list", "show 1", "depends", "unmark 1", "list", "deal", "deal"]
  with_tool(() => {
    write_file("waltz/steps.txt", mixed_steps)
    there = commands.map(command => run_command("{command} --beats 1/2 --folder waltz"))
    expect read_file("practiced.json") is none
    expect there == commands.map(command => run_command("{command} --beats 1/2"))
    expect there.all(outcome => outcome.exit_code == 0)
  })
}

fn link(at: Str, to: Str) {
  main_host()
    .run_function(() => file_details.make_symlink(system.any_path(to), system.any_path(at)))
}

test "a deal in a folder takes turns with one whose record is a link to its own" with scenarios {
  with_tool(() => {
    for name in ["A", "B"] { write_file("{name}/steps.txt", mixed_steps) }
    write_file("A/practiced.json", old_record)
    link("B/practiced.json", to: "../A/practiced.json")
    check_concurrent("deal --beats 1/2 --folder A", "deal --beats 1/3 --folder B")
  })
}

// The ways to one record, which is kept in A.
table Route     | folder: Str | link_at: Str             | link_to: Str {
  own_folder    | "A"         | ""                       | ""
  linked_folder | "shortcut"  | "shortcut"               | "A"
  from_beside   | "B"         | "B/practiced.json"       | "../A/practiced.json"
  from_above    | "."         | "practiced.json"         | "A/practiced.json"
  from_below    | "A/below"   | "A/below/practiced.json" | "../practiced.json"
  by_two_links  | "C"         | "C/practiced.json"       | "../shortcut/below/practiced.json"
}

test "commands take turns by whatever path they reach the record" with scenarios {
  (first, second) = (each(Route.all), each(Route.all))

  // Each path gets each of the commands, both as the one that's paused and as the other.
  commands = Writer.all.map(writer => "{writer.arguments}") + ["undo"]
  turn = Int(first) + Int(second)
  (paused, meanwhile) = (commands[turn % 4], commands[(turn + 1) % 4])
  with_tool(() => {
    for name in ["A", "A/below", "B", "C"] { write_file("{name}/steps.txt", mixed_steps) }
    for route in Route.all[1..] { link(route.link_at, route.link_to) }
    expect run_command("mark 1 --beats 3/2 --folder A").exit_code == 0
    expect run_command("deal -n 4 --beats 1 --folder A").exit_code == 0
    check_concurrent("{paused} --folder {first.folder}", "{meanwhile} --folder {second.folder}")
  })
}

test "a record that she has moved from under its link isn't started afresh" with scenarios {
  with_tool(() => {
    write_file("kept.json", old_record)
    link("practiced.json", to: "kept.json")
    expect run_command("deal -n 4 --beats 1").exit_code == 0
    remove_file("kept.json")
    for command in ["count", "deal"] {
      expect run_command("{command} --beats 1")
        == refused("practiced.json is a link to nothing: ./practiced.json")
    }

    expect read_file("kept.json") is none
  })
}
