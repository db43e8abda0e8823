// Why a run's memory is enough to tell whether it keeps the `never` rules.
part of order

// Whether a row of the table has the state that each step leads to from this memory.
spec fn is_row_for(row: [State], from: Memory, memories: [Memory], bans: [Ban], size: Int) -> Bool {
  row.size == size and every step, state in row {
    state < memories.size and memories[state] == from.after(bans, step)
  }
}

spec fn memory_of(bans: [Ban], run: [Int]) -> Memory {
  last = run.last() else return :nothing
  memory_of(bans, run[..run.size - 1]).after(bans, last)
}

proof fn states_stand_for_memories(order: Order, run: [Int]) {
  require every step in run { 0 <= step < order.step_count }
  claim order.memories.get(order.state_of(run)) == memory_of(order.bans, run)

  if run.size > 0 { states_stand_for_memories(order, run[..run.size - 1]) }
}

// Whether a ban comes up before the run goes round.
spec fn breaks_within(bans: [Ban], run: [Int]) -> Bool {
  any at in 1..run.size { completes(bans, run.get(at - 2), run[at - 1], run[at]) }
}

proof fn what_is_remembered(bans: [Ban], run: [Int]) {
  claim memory_of(bans, run)
    == if bans.is_empty() or run.size == 0 {
      Memory.nothing
    } else if run.size == 1 {
      Memory.one(run[0])
    } else if breaks_within(bans, run) {
      Memory.broken
    } else {
      Memory.ends(
        head_of(bans, run[0], run[1]),
        tail_of(bans, run[run.size - 2], run[run.size - 1]),
      )
    }

  if run.size > 0 { what_is_remembered(bans, run[..run.size - 1]) }
}

// The position that's some way on from another, in a run that's danced round and round.
spec fn around(at: Int, by_steps: Int, size: Int) -> Int {
  opaque

  claim if size > 0 { 0 <= result < size }

  if size > 0 { (at + by_steps).floor_mod(size) } else { 0 }
}

proof fn going_round(at: Int, size: Int) {
  require 0 <= at < size
  claim around(at, 0, size) == at
  claim around(at, 1, size) == if at + 1 < size { at + 1 } else { 0 }
  claim around(at, 2, size)
    == if at + 2 < size { at + 2 } else if size == 1 { 0 } else { at + 2 - size }
}

proof fn a_ban_comes_step_by_step(ban: Ban, run: [Int], start: Int) {
  require 0 <= start < run.size
  claim comes_at(ban, run, start)
    == (run[start] == ban[0]
      and run[around(start, 1, run.size)] == ban[1]
      and (ban.size == 2 or run[around(start, 2, run.size)] == ban[2]))
}

// Whether a ban comes up as the run's end goes into its beginning.
spec fn breaks_across(bans: [Ban], run: [Int]) -> Bool {
  if run.size == 0 { return false }
  if run.size == 1 { return completes(bans, run[0], run[0], run[0]) }
  completes(bans, run[run.size - 2], run[run.size - 1], run[0])
    or completes(bans, run[run.size - 1], run[0], run[1])
}

proof fn a_ban_that_comes_is_noticed(bans: [Ban], run: [Int], ban: Ban, start: Int) {
  require bans.has(ban), 0 <= start < run.size, comes_at(ban, run, start)
  claim breaks_within(bans, run) or breaks_across(bans, run)

  going_round(start, run.size)
}

// A pair that's completed begins at the second of three steps in a row, and a triple at the first.
proof fn three_in_a_row_complete_nothing(bans: [Ban], run: [Int], start: Int) {
  require avoids(run, bans), 0 <= start < run.size

  spec second = around(start, 1, run.size)
  claim not completes(bans, run[start], run[second], run[around(start, 2, run.size)])

  going_round(start, run.size)
  prove every ban in bans {
    not (ban.size == 3
        and run[start] == ban[0]
        and run[second] == ban[1]
        and run[around(start, 2, run.size)] == ban[2])
      and not (ban.size == 2
        and run[second] == ban[0]
        and run[around(start, 2, run.size)] == ban[1])
  } by {
    a_ban_comes_step_by_step(ban, run, second)
  }
}

proof fn nothing_else_is_noticed(bans: [Ban], run: [Int]) {
  require avoids(run, bans), run.size > 0
  claim not breaks_within(bans, run) and not breaks_across(bans, run)

  prove every start in 0..run.size - 2 {
    not completes(bans, run[start], run[start + 1], run[start + 2])
  } by {
    three_in_a_row_complete_nothing(bans, run, start)
  }

  three_in_a_row_complete_nothing(bans, run, run.size - 1)
  if run.size > 1 { three_in_a_row_complete_nothing(bans, run, run.size - 2) }
}

proof fn memory_closes_what_avoids(bans: [Ban], run: [Int]) {
  claim memory_of(bans, run).closes(bans) == avoids(run, bans)

  what_is_remembered(bans, run)
  spec is_noticed = breaks_within(bans, run) or breaks_across(bans, run)

  // The steps that were forgotten couldn't have completed a ban.
  prove memory_of(bans, run).closes(bans) == not is_noticed
  if run.size > 0 and avoids(run, bans) { nothing_else_is_noticed(bans, run) }
  prove every ban in bans {
    every start in 0..run.size {
      if comes_at(ban, run, start) { is_noticed }
    }
  } by {
    a_ban_that_comes_is_noticed(bans, run, ban, start)
  }
}
