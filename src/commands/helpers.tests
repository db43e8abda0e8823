// What the tests of the commands share.
import server/scenarios { CommandResult, main_host, run_command, write_file }
import ../model { PlainRule, World }

pub fn printed(lines: Str) -> CommandResult { CommandResult { stdout: "{lines}\n" } }

pub fn refused(message: Str) -> CommandResult {
  CommandResult { exit_code: 1, stderr: "taps: {message}\n" }
}

pub fn took_back(made_fresh: Str) -> CommandResult {
  printed("Took back the last deal. Phrases made fresh: {made_fresh}")
}

pub fn no_deal() -> CommandResult { refused("there's no deal to take back") }

pub fn unpadded_lines(outcome: CommandResult) -> List<Text> {
  outcome.stdout.lines().map(line => line.words().list().join(" "))
}

pub fn dealt_numbers(outcome: CommandResult) -> List<Int> {
  outcome.stdout.lines().filter_map(line => (try line.strip_prefix("Phrase ")).cut(' ').0.to_int())
}

// The commands that read her steps and rules.
pub const counting_commands: List<Text> = [
  "count", "deal", "list", "show 1", "depends", "mark 1", "unmark 1",
]

pub const every_command: List<Text> = counting_commands + ["init --folder new", "undo"]

// Only one phrase fills half a beat, so what's dealt doesn't depend on chance.
pub table Writer | arguments: Str {
  deal           | "deal --beats 1/2"
  mark           | "mark 2 --beats 1"
  unmark         | "unmark 1 --beats 3/2"
}

// How she asks for an ending, and how the messages should speak of it.
pub table Kind | option: Str         | words: Str                       | words_for_one: Str {
  either       | ""                  | ""                               | ""
  loops        | "--ending loops"    | " that loop"                     | " that loops"
  switches     | "--ending switches" | " that repeat on the other side" | " that repeats on the other side"
}

pub const old_record = `{"phrases":[["dropped"]]}`

// Runs a command that has to be refused with all these words, and must change no file. It first
// gives her `old_record`, so that there's a record to harm.
pub fn expect_refusal(command: Str, exit_code: Int, words: [Str]) {
  write_file("practiced.json", old_record)
  files_before = all_files()
  outcome = run_command(command)
  expect outcome.exit_code == exit_code and outcome.stdout == ""
  for wanted in words { expect outcome.stderr.contains(wanted) }
  expect all_files() == files_before
}

fn all_files() -> Map<Text, List<u8>> { main_host().edit_disk((edit disk) => copy disk.files) }

pub type SmallNumber = Int where 1 <= it <= 6

// Runs a command with the steps, bars and accents of one of the model's worlds.
pub fn run_in(world: World, command: Str) -> CommandResult {
  write_file("steps.txt", world.step_list())
  accents = if world.stress is :free { "" } else { "--accents {world.stress.text}" }
  run_command("{command} --beats {world.meter.beats} --bars {world.meter.bars} {accents}")
}

pub fn numbered_phrases(world: World, rules: [PlainRule] = []) -> List<List<Int>> {
  world.phrases(same_foot: true, rules) + world.phrases(same_foot: false, rules)
}

// Deals from the model's `phrases`, and checks that the fresh ones come first, and then those that
// she has left alone the longest. `danced` is what she has practiced, oldest first, and gains the
// hand.
pub fn deal_and_check(
  world: World,
  phrases: [List<Int>],
  wanted: Int,
  edit danced: List<List<Int>>,
) {
  stale = danced.filter(phrase => phrases.has(phrase))
  fresh_size = min(wanted, phrases.size - stale.size)
  hand = dealt_numbers(run_in(world, "deal -n {wanted}")).map(number => phrases[number - 1])
  expect Set.of(hand).size == hand.size
  expect not hand[..fresh_size].any(phrase => danced.has(phrase))
  expect hand[fresh_size..] == stale.first_items(wanted - fresh_size)
  danced = danced.filter(phrase => not hand.has(phrase)) + hand
}
