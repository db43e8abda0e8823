// The command line of `taps`.
import cli
import io
import ./beats { Accents, Beats, Positive }
import ./catalog { Catalog, Ending }
import ./folder
import ./grid { Grid, Music }
import ./report

// Counts the tap phrases that fill your bars exactly, and deals fresh ones to practice.
data Options {
  folder: cli.File?,  // where your files are, if not in the current folder
  beats: Beats = Beats { numerator: 4 },  // the length of a bar, such as 3 or 7/2
  bars: Positive = 1,  // how many bars a phrase fills
  accents: List<Accents>,  // counts that need a sound, such as 1,2&,3+1/3, or 2:4 for bar 2 alone
  ending: Ending?,  // only phrases that loop, or only those that switch sides
  command: Command,
} where beats.numerator >= 1, "--beats must be above 0"

Options is cli.Cli {
  folder as "--folder DIR",
  beats as "--beats BEATS",
  accents as "--accents COUNTS",
  ending as "--ending",
  command as "COMMAND"
}

type Command =
  | init   // write a steps.txt for you to edit
  | count  // count the phrases

fn load_catalog(home: Path, options: Options) -> Catalog {
  accents = options.accents.flat_map(given => given.items)
  music = Music { bar: options.beats, bars: options.bars, accents }
  Catalog(Grid(folder.read_steps(home), music))
}

// Carries out the command, and returns what to print.
fn run(options: Options) -> Text {
  home: Path = options.folder?.path() else "."
  match options.command {
    :init => {
      folder.create(home)
      "Wrote steps.txt. Put your own steps in it, and then try `taps count`.\n"
    }
    :count => report.counts(load_catalog(home, options), options.ending)
  }
}

fn main() -> u8 {
  options = cli.read<Options>("taps") catch e { return cli.report(e) }
  output = run(options) catch e { return io.report(1, "taps: {e}") }
  io.with_stdout(add => add(output)) catch e { return io.report(1, "taps: {e}") }
  0
}
