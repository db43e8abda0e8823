// What a command says when it has no phrase to give.
import server/scenarios { run_command, write_file }
import ../main { with_tool }
import ../model { PlainRule, World }
import ../samples { only_step, step_and_stamp }
import ./helpers { Kind, expect_refusal, numbered_phrases, printed, refused, run_in }

test "a number outside the count is refused" with scenarios {
  with_tool(() => {
    number = each(0, 5)
    expect run_command("show {number} --beats 1")
      == refused("there's no phrase {number}. They're numbered from 1 to 4")
    expect run_command("show 1 --beats 0+1/4") == refused("no phrase fits these bars and accents")
  })
}

test "she isn't told that no phrase fits when one with the other ending does" with scenarios {
  with_tool(() => {
    write_file("steps.txt", only_step)
    expect run_command("depends --beats 1 --ending loops")
      == printed("No phrase that loops fits, so none depends on any step.")
    expect run_command("list --beats 2 --ending switches")
      == printed("There are no phrases to list that repeat on the other side.")
    expect run_command("deal --beats 2 --ending switches") == refused(
      "no phrase that repeats on the other side fits. Try fewer accents, another ending or more steps"
    )
  })
}

test "a command says that there's no phrase just when there's none of those that it names" (
  world: World,
  rule: PlainRule?,
) with scenarios {
  if world.steps().is_empty() { return }
  rules = [rule].filter_map(given => given)
  loop_count = world.phrases(same_foot: true, rules).size
  total = numbered_phrases(world, rules).size
  advice = if rules.is_empty() {
    " or more steps"
  } else {
    ", more steps or fewer rules in rules.txt"
  }

  with_tool(() => {
    write_file("rules.txt", world.rule_list(rules))
    for (kind, count) in [
      (Kind.either, total),
      (Kind.loops, loop_count),
      (Kind.switches, total - loop_count),
    ] {
      none_listed = printed("There are no phrases to list{kind.words}.")
      for (command, if_none) in [
        ("list", none_listed),
        ("depends", printed("No phrase{kind.words_for_one} fits, so none depends on any step.")),
        (
          "deal",
          refused("no phrase{kind.words_for_one} fits. Try fewer accents, another ending{advice}"),
        ),
      ] {
        outcome = run_in(world, "{command} {kind.option}")
        expect if count == 0 {
          outcome == if_none
        } else {
          outcome.exit_code == 0 and outcome != if_none
        }
      }

      expect run_in(world, "list --from {total + 1} {kind.option}") == none_listed
    }
  })
}

test "a deal that finds nothing mentions rules.txt just when she has rules" with scenarios {
  no_fit = "no phrase that repeats on the other side fits"
  plain = refused("{no_fit}. Try fewer accents, another ending or more steps")
  with_tool(() => {
    write_file("rules.txt", each("starts | 1/7", "starts | 0 | hop", "never | hop | step"))
    expect_refusal("deal --beats 1 --ending switches", exit_code: 1, words: ["rules.txt", no_fit])
    expect run_command("deal --beats 1 --ending switches --no-rules") == plain
    write_file("rules.txt", "# none yet\n")
    expect run_command("deal --beats 1 --ending switches") == plain
  })
}

test "show, mark and unmark mention rules.txt if she has rules and nothing fits" with scenarios {
  command = "{each("show", "mark", "unmark")} 1"
  plain = refused("no phrase fits these bars and accents")
  with_tool(() => {
    write_file("steps.txt", step_and_stamp)
    write_file("rules.txt", each("starts | &\n", "never | step | step\nnever | stamp | stamp"))
    expect_refusal("{command} --beats 2", exit_code: 1, words: ["rules.txt", "no phrase fits"])
    expect_refusal("{command} --beats 1/3", exit_code: 1, words: ["rules.txt", "no phrase fits"])
    expect run_command("{command} --beats 1/3 --no-rules") == plain
    write_file("rules.txt", "# none yet\n")
    expect run_command("{command} --beats 1/3") == plain
  })
}
