// The record follows her deals and marks, and isn't lost when commands overlap or fail.
import server/scenarios {
  check_all_or_nothing, check_concurrent, read_file, run_command, write_file,
}
import ../main { with_tool }
import ../model { Meter, Stress, World, varied_steps }
import ../samples { swung_steps }
import ./helpers {
  SmallNumber, Writer, deal_and_check, no_deal, numbered_phrases, printed, refused, run_in,
  took_back, unpadded_lines,
}

test "mark and unmark keep the record by the steps' names" with scenarios {
  with_tool(() => {
    expect run_command("mark 2 --beats 1") == printed("Phrase 2 is practiced: shuffle, hop")
    expect run_command("mark 1 --beats 1") == printed("Phrase 1 is practiced: step, step")
    expect run_command("unmark 2 --beats 1") == printed("Phrase 2 is fresh: shuffle, hop")
    expect run_command("unmark 2 --beats 1").stdout.starts_with("Phrase 2 was already fresh")
    expect run_command("mark 5 --beats 1").exit_code == 1
    expect read_file("practiced.json") == `{"phrases":[["step","step"]]}` + "\n"
  })
}

test "unmarking a fresh phrase says so, and leaves her marks alone" with scenarios {
  with_tool(() => {
    write_file("steps.txt", swung_steps)
    expect run_command("mark 3 --beats 1") == printed("Phrase 3 is practiced: shuffle, hop")
    expect run_command("unmark 5 --beats 1") == printed("""
      Phrase 5 was already fresh: swung flap
      If you meant another, give the --beats, --bars and --accents that it was dealt with.
      """)
    expect run_command("list --beats 1 --from 2 -n 2") == printed("""
      number  ending  fresh  steps
           2  loops   yes    hop, shuffle
           3  loops   no     shuffle, hop
      For more, add --from 4
      """)
  })
}

type Action = deal(SmallNumber) | mark(SmallNumber) | unmark(SmallNumber) | undo
data Turn { stress: Stress, action: Action }

test "the record follows a plain list as the accents change" (meter: Meter, turns: [Turn; 8])
    with scenarios {
  with_tool(() => {
    // `undealt` is what she'd have practiced without her last deal, if she can take one back.
    var danced = List<List<Int>>(), undealt: List<List<Int>>? = none
    for turn in turns {
      world = World { choices: varied_steps, meter, stress: turn.stress }
      phrases = numbered_phrases(world)
      match turn.action {
        :deal(wanted) => {
          undealt = danced
          deal_and_check(world, phrases, wanted, edit danced)
        }
        :mark(number) | :unmark(number) => {
          command = if turn.action is :mark(_) { "mark" } else { "unmark" }
          expect run_in(world, "{command} {number}").exit_code == Int(number > phrases.size)
          if phrases.get(number - 1) is some(chosen) {
            marked: List<List<Int>> = if turn.action is :mark(_) { [chosen] } else { [] }
            danced = danced.filter(phrase => phrase != chosen) + marked
            undealt = undealt.map(earlier => earlier.filter(phrase => phrase != chosen) + marked)
          }
        }
        :undo => if undealt.take() is some(earlier) {
          expect run_command("undo") == took_back("{danced.size - earlier.size}")
          danced = earlier
        } else {
          expect run_command("undo") == no_deal()
        }
      }

      is_fresh = phrases.map(phrase => not danced.has(phrase))
      rows = unpadded_lines(run_in(world, "list -n {phrases.size}"))
      expect rows[1..].map(row => row.contains(" yes ")) == is_fresh
      expect unpadded_lines(run_in(world, "count")).last()
        == "in all {phrases.size} {is_fresh.count(fresh => fresh)}"
    }
  })
}

const readers: List<Text> = ["count --beats 1/2", "count --beats 1", "count --beats 3/2"]

test "two commands at once act as if one ran after the other" (first: Writer, second: Writer)
    with scenarios {
  with_tool(() => {
    expect run_command("mark 1 --beats 3/2").exit_code == 0
    check_concurrent(first.arguments, second.arguments, reads: readers)
  })
}

test "whatever fails, the record is the old one or the new one" with scenarios {
  with_tool(() => {
    expect run_command("mark 1 --beats 3/2").exit_code == 0
    check_all_or_nothing(each(Writer.all).arguments, reads: readers)
  })
}

test "a damaged record is reported, and left as it is" with scenarios {
  damaged = each(
    "",
    `{}`,
    `{"phrases":[["step"`,
    `{"phrases":[],"newer":1}`,
    `{"phrases":[],"last_deal":{}}`,
  )
  with_tool(() => {
    write_file("practiced.json", damaged)
    outcome = run_command(each("mark 1", "unmark 1", "deal", "undo", "count", "list"))
    expect outcome.exit_code == 1 and outcome.stderr.contains("can't be read")
    expect read_file("practiced.json") == damaged
  })
}

test "a record that can't be opened isn't taken for an empty one" with scenarios {
  with_tool(() => {
    write_file("practiced.json/stray", "")
    outcome = run_command(each("mark 1", "unmark 1", "deal", "undo", "count", "list"))
    expect outcome == refused("\"./practiced.json\": it's a folder")
  })
}
