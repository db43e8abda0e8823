// The arithmetic of ticks and fractions that the grid's claims rest on.
part of grid

proof fn divides_its_multiple(part: Int, factor: Int) {
  require part >= 1
  claim divides(part, factor * part)
}

proof fn divides_in_turn(a: Int, b: Int, c: Int) {
  about divides(a, b), divides(b, c)
  claim if divides(a, b) and divides(b, c) { divides(a, c) }
}

proof fn slots_are_whole(step: Step, ticks: Int, ticks_per_beat: Int) {
  claim if divides(step.length.denominator * step.slots.size, ticks_per_beat)
      and is_exact(ticks, step.length, ticks_per_beat) {
    divides(step.slots.size, ticks)
  }

  if divides(step.length.denominator * step.slots.size, ticks_per_beat)
      and is_exact(ticks, step.length, ticks_per_beat) {
    unit = ticks_per_beat / (step.length.denominator * step.slots.size)
    prove ticks_per_beat == unit * step.length.denominator * step.slots.size
    prove ticks == step.length.numerator * unit * step.slots.size
    divides_its_multiple(step.slots.size, step.length.numerator * unit)
  }
}

// Two lengths compare the same in ticks as they do as fractions of a beat.
proof fn compares_alike(
  a: Int,
  a_top: Int,
  a_bottom: Int,
  b: Int,
  b_top: Int,
  b_bottom: Int,
  ticks_per_beat: Int,
) {
  require a_bottom >= 1, b_bottom >= 1, ticks_per_beat >= 1
  require a * a_bottom == a_top * ticks_per_beat, b * b_bottom == b_top * ticks_per_beat
  claim (a >= b) == (a_top * b_bottom >= b_top * a_bottom)

  prove (a - b) * (a_bottom * b_bottom) == (a_top * b_bottom - b_top * a_bottom) * ticks_per_beat
}

proof fn a_count_has_one_place(a: Int, b: Int, count: Count, ticks_per_beat: Int) {
  about is_on_count(a, count, ticks_per_beat), is_on_count(b, count, ticks_per_beat)
  claim if is_on_count(a, count, ticks_per_beat) {
    is_on_count(b, count, ticks_per_beat) == (a == b)
  }
}
