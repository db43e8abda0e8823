// Steps and music that several modules' tests share.
import ./beats { Accents, Beats, Positive }
import ./catalog { Catalog }
import ./grid { Grid, Music }
import ./model { PlainRule, World }
import ./rules as rule_list
import ./steps

pub const mixed_steps = """
  step    | 1/2 | step          | shift
  shuffle | 2/3 | (brush) spank | stay
  hop     | 1/3 | hop           | stay  | standing
  """

// With `--beats 3/2`, 11 of its phrases switch, and just these loop: step stamp, and stamp step.
pub const with_stamp = "{mixed_steps}\nstamp | 1 | stamp | shift"

// The same, with a name that isn't spelled as it's kept in the record.
pub const with_capital_stamp = "{mixed_steps}\nStamp | 1 | stamp | shift"

pub const swung_steps = """
  swung flap | 1   | (brush) - step | shift
  hop        | 1/3 | hop            | stay  | standing
  shuffle    | 2/3 | (brush) spank  | stay
  stamp      | 1/2 | stamp          | shift
  """

// With `--beats 1`, each step of one beat is a phrase. Toe or tip loops, so it's number 1, and step
// switches. Tip is toe under a new name.
pub const only_step = "step | 1 | step | shift\n"
pub const toe_and_step = "toe | 1 | toe | stay\n{only_step}"
pub const tip_and_step = "tip | 1 | toe | stay\n{only_step}"

// With `--beats 2`, the phrases are step step, which loops, and stamp, which switches.
pub const step_and_stamp = "{only_step}stamp | 2 | stamp | shift\n"

pub fn grid_of(
  step_list: Str,
  beats: Str,
  bars: Positive = 1,
  accents: Str = "",
  rules: Str = "",
) -> Grid {
  bar = Beats.read(beats) else panic("the test's bar is misspelled")
  wanted = Accents.read(accents) else panic("the test's accents are misspelled")
  listed = steps.parse(step_list)
  Grid(listed, Music { bar, bars, accents: wanted.items }, rule_list.parse(rules, listed))
}

pub fn catalog_of(world: World, rules: [PlainRule] = []) -> Catalog {
  meter = world.meter
  Catalog(
    grid_of(world.step_list(), meter.beats, meter.bars, world.stress.text, world.rule_list(rules))
  )
}
