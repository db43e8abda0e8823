// Steps and music that several modules' tests share.
import ./beats { Accents, Beats, Positive }
import ./catalog { Catalog }
import ./grid { Grid, Music }
import ./model { PlainRule, World }
import ./rules as rule_list
import ./steps

pub const mixed_steps = """
  step    | 1/2 | step          | shift
  shuffle | 2/3 | (brush) spank | stay
  hop     | 1/3 | hop           | stay  | standing
  """

pub fn grid_of(
  step_list: Str,
  beats: Str,
  bars: Positive = 1,
  accents: Str = "",
  rules: Str = "",
) -> Grid {
  bar = Beats.read(beats) else panic("the test's bar is misspelled")
  wanted = Accents.read(accents) else panic("the test's accents are misspelled")
  listed = steps.parse(step_list)
  Grid(listed, Music { bar, bars, accents: wanted.items }, rule_list.parse(rules, listed))
}

pub fn catalog_of(world: World, rules: [PlainRule] = []) -> Catalog {
  meter = world.meter
  Catalog(
    grid_of(world.step_list(), meter.beats, meter.bars, world.stress.text, world.rule_list(rules))
  )
}
