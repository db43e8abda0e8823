// Steps and music that several modules' tests share.
import ./beats { Accents, Beats, Positive }
import ./catalog { Catalog }
import ./grid { Grid, Music }
import ./model { World }
import ./steps

pub const mixed_steps = """
  step    | 1/2 | step          | shift
  shuffle | 2/3 | (brush) spank | stay
  hop     | 1/3 | hop           | stay  | standing
  """

pub fn grid_of(step_list: Str, beats: Str, bars: Positive = 1, accents: Str = "") -> Grid {
  bar = Beats.read(beats) else panic("the test's bar is misspelled")
  wanted = Accents.read(accents) else panic("the test's accents are misspelled")
  Grid(steps.parse(step_list), Music { bar, bars, accents: wanted.items })
}

pub fn catalog_of(world: World) -> Catalog {
  Catalog(grid_of(world.step_list(), world.meter.beats, world.meter.bars, world.stress.text))
}
