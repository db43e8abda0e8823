// How the names of steps and sounds are read, printed and matched.
import server/scenarios { read_file, run_command, write_file }
import ../main { with_tool }
import ./helpers { printed, refused }

test "mark doesn't respell a step" with scenarios {
  with_tool(() => {
    write_file("steps.txt", "Fußspitze | 4 | toe | stay")
    expect run_command("mark 1") == printed("Phrase 1 is practiced: Fußspitze")
  })
}

test "every command calls a step by her own name for it" with scenarios {
  with_tool(() => {
    write_file("steps.txt", "Maxie Ford | 4 | leap toe | shift")
    for command in ["list", "show 1", "depends", "deal", "deal", "unmark 1", "unmark 1", "mark 1"] {
      output = run_command(command).stdout
      expect output.contains("Maxie Ford") and not output.contains("maxie ford")
    }
  })
}

test "a name with a comma isn't listed as two steps" with scenarios {
  with_tool(() => {
    write_file(
      "steps.txt",
      """
        brush, back | 1   | brush | stay
        brush       | 1/2 | brush | stay
        back        | 1/2 | step  | stay
        """,
    )
    expect run_command("list --beats 1") == printed("""
      number  ending  fresh  steps
           1  loops   yes    "brush, back"
           2  loops   yes    brush, brush
           3  loops   yes    brush, back
           4  loops   yes    back, brush
           5  loops   yes    back, back
      """)
  })
}

// The names in a row, as she reads it: a comma separates two, unless it's between double quotes.
fn names_in(row: Str) -> List<Text> {
  var names: List<Text> = [""], is_quoted = false
  for c in row.chars {
    match c {
      '"' => is_quoted = not is_quoted
      ',' if not is_quoted => names.push("")
      else => names[names.size - 1].push_char(c)
    }
  }

  names.map(name => "{name.trim()}")
}

table Piece    | text: Str {
  word         | "brush"
  other_word   | " back"
  comma        | ","
  spaced_comma | ", toe"
}

test "a phrase's names can be read back from its row" (first: [Piece; 3], second: [Piece; 2])
    with scenarios {
  names = [first.map(piece => piece.text).join(""), second.map(piece => piece.text).join("")].map(
    name => "{name.trim()}"
  )
  with_tool(() => {
    write_file("steps.txt", "{names[0]} | 2 | tap | stay\n{names[1]} | 2 | tap | stay")
    rows = run_command("list").stdout.lines().map(row => "{row}")
    for index in 0..4 {
      danced = [names[index / 2], names[index % 2]]
      expect names_in(rows[index + 1].cut_text(" yes ").1 else "") == danced
      for command in ["mark", "unmark", "unmark"] {
        output = run_command("{command} {index + 1}").stdout
        expect names_in(output.lines()[0].cut(':').1 else "") == danced
      }
    }

    // Charts and depends give each name a row, so they need no quotes.
    for command in ["show 2", "deal -n 4", "depends"] {
      output = run_command(command).stdout
      expect names.all(name => output.contains(name)) and not output.has('"')
    }
  })
}

test "a name in the record matches whatever its case and spacing" with scenarios {
  with_tool(() => {
    write_file("steps.txt", "Maxie Ford | 4 | leap toe | shift")
    write_file("practiced.json", `{"phrases":[["Maxie Ford"],["dropped"],[" MAXIE  ford"]]}`)
    expect run_command("count").stdout.ends_with("1      0\n")
    expect run_command("deal").stdout.starts_with("No fresh phrases are left")
    expect run_command("unmark 1").exit_code == 0
    expect read_file("practiced.json")
      == `{"phrases":[["dropped"]],"last_deal":{"fresh":[],"repeats":[]}}` + "\n"
  })
}

test "a phrase stays practiced when its step's name is pasted in again" with scenarios {
  pasted = each("ball\u{a0}change", "ball change\u{200b}")
  with_tool(() => {
    write_file("steps.txt", "ball change | 4 | ball step | stay")
    expect run_command("mark 1").exit_code == 0
    write_file("steps.txt", "{pasted} | 4 | ball step | stay")
    expect run_command("deal").stdout.starts_with("No fresh phrases are left")
  })
}

test "a record from when keys kept odd spaces still counts" with scenarios {
  name = "ball\u{a0}change\u{200b}"
  with_tool(() => {
    write_file("steps.txt", "{name} | 4 | ball step | stay")
    write_file("practiced.json", `{"phrases":[["` + name + `"]]}`)
    expect run_command("deal").stdout.starts_with("No fresh phrases are left")
  })
}

test "a no-break space separates two sounds" with scenarios {
  with_tool(() => {
    write_file("steps.txt", "riff | 1 | toe\u{a0}scuff heel | stay")
    expect run_command("show 1 --beats 1 --accents 1+1/2")
      == refused("no phrase fits these bars and accents")
    expect run_command("show 1 --beats 1 --accents 1+1/3").stdout.ends_with("toe >scuff heel\n")
  })
}

test "a dash that her editor has lengthened doesn't carry an accent" with scenarios {
  with_tool(() => {
    write_file("steps.txt", "swung flap | 1 | (brush) {each("–", "—", "--")} step | shift")
    expect run_command("deal --beats 1 --accents 1+1/3") == refused(
      "\"./steps.txt\", line 1: a sound needs a letter or digit, and a silence is one plain -"
    )
  })
}
