// Follows a run of steps one at a time, to tell whether it keeps her `never` rules when it's danced
// round and round. That depends only on the run's first two steps and its last two, and of those
// only on the ones that a rule could still use. So runs fall into a few states, which can be
// counted.
part proofs/order

import ./rules { Ban }

// Whether a ban's steps come one after another from this position, going round as often as it
// takes.
spec fn comes_at(ban: Ban, run: [Int], start: Int) -> Bool {
  run.size > 0 and every offset, step in ban { run[(start + offset).floor_mod(run.size)] == step }
}

// What it means to keep her `never` rules.
pub spec fn avoids(run: [Int], bans: [Ban]) -> Bool {
  every ban in bans {
    every start in 0..run.size { not comes_at(ban, run, start) }
  }
}

// Two steps in a row. Each is none if it can make no difference.
data Pair { earlier: Int?, later: Int? }

// All that has to be remembered of a run. Without bans that's nothing, however long it is.
type Memory = nothing | one(Int) | ends(head: Pair, tail: Pair) | broken

// Whether the last of three steps in a row completes a ban.
fn completes(bans: [Ban], a: Int?, b: Int?, c: Int?) -> Bool {
  bans.any(ban => {
    if ban.size == 2 {
      b == ban[0] and c == ban[1]
    } else {
      a == ban[0] and b == ban[1] and c == ban[2]
    }
  })
}

// Keeps as much of a run's first two steps as could finish a ban.
fn head_of(bans: [Ban], first: Int, second: Int) -> Pair {
  if bans.any(ban => ban.size == 3 and ban[1] == first and ban[2] == second) {
    return Pair { earlier: first, later: second }
  }

  Pair { earlier: if bans.any(ban => ban.last() == first) { first } else { none }, later: none }
}

// Keeps as much of a run's last two steps as could begin a ban.
fn tail_of(bans: [Ban], before: Int?, last: Int) -> Pair {
  if bans.any(ban => ban.size == 3 and before == ban[0] and ban[1] == last) {
    return Pair { earlier: before, later: last }
  }

  Pair { earlier: none, later: if bans.any(ban => ban[0] == last) { last } else { none } }
}

fn Memory.after(self, bans: [Ban], step: Int) -> Memory {
  match self {
    :nothing => if bans.is_empty() { :nothing } else { :one(step) }
    :one(first) if completes(bans, none, first, step) => :broken
    :one(first) => :ends(head_of(bans, first, step), tail_of(bans, first, step))
    :ends(_, tail) if completes(bans, tail.earlier, tail.later, step) => :broken
    :ends(head, tail) => :ends(head, tail_of(bans, tail.later, step))
    :broken => :broken
  }
}

// Whether the run keeps the rules if it ends here, and goes on into its own beginning.
fn Memory.closes(self, bans: [Ban]) -> Bool {
  match self {
    :nothing => true
    :one(step) => not completes(bans, step, step, step)
    :ends(head, tail) => not completes(bans, tail.earlier, tail.later, head.earlier)
      and not completes(bans, tail.later, head.earlier, head.later)
    :broken => false
  }
}

// A memory's position among those that can come up. A run begins in state 0.
pub type State = Int where it >= 0

// The state that each step leads to from each state, worked out once.
pub type Order {
  pub readonly bans: List<Ban>,
  pub readonly step_count: Size,
  memories: List<Memory>,
  next: List<List<State>>,
}
  claim @next.size == @memories.size and @memories.first() == Memory.nothing
  claim every state, row in @next {
    is_row_for(row, @memories[state], @memories, @bans, @step_count)
  }

pub fn Order.new(take bans: List<Ban>, step_count: Size) -> Order {
  claim result.bans == old bans and result.step_count == step_count

  var memories: List<Memory> = [:nothing], next = List<List<State>>()
  var states = Map<Memory, State>.of_pairs([(Memory.nothing, 0)])
  while next.size < memories.size {
    invariant every memory, state in states { memories.get(state) == memory }

    var row = List<State>()
    for step in 0..step_count {
      invariant is_row_for(row, memories[next.size], memories, bans, step)

      memory = memories[next.size].after(bans, step)
      state = states.get_or_insert(memory, memories.size)
      if state == memories.size { memories.push(memory) }
      row.push(state)
    }

    next.push(row)
  }

  Order { bans, step_count, memories, next }
}

pub fn Order.state_count(self) -> Size { @memories.size }

pub spec fn Order.leads_to(self, state: Int, step: Int) -> Int {
  @next.get(state)?.get(step) else 0
}

pub spec fn Order.state_of(self, run: [Int]) -> Int {
  last = run.last() else return 0
  @leads_to(@state_of(run[..run.size - 1]), last)
}

pub spec fn Order.may_end_in(self, state: Int) -> Bool {
  @memories.get(state) is some(memory) and memory.closes(@bans)
}

pub fn Order.after(self, state: State, step: Int) -> State {
  claim result == @leads_to(state, step)

  @next[state][step]
}

pub fn Order.closes(self, state: State) -> Bool {
  claim result == @may_end_in(state)

  @memories[state].closes(@bans)
}

// The states lose nothing: a run may end in its state just when it keeps every rule.
pub proof fn states_tell_what_avoids(order: Order, run: [Int]) {
  require every step in run { 0 <= step < order.step_count }
  claim order.may_end_in(order.state_of(run)) == avoids(run, order.bans)

  states_stand_for_memories(order, run)
  memory_closes_what_avoids(order.bans, run)
}

// However long she goes on dancing such a run, no stretch of it is one that she banned.
pub proof fn no_ban_is_ever_danced(run: [Int], bans: [Ban], danced: [Int], from: Int, to: Int) {
  require avoids(run, bans), run.size > 0, 0 <= from <= to <= danced.size
  require every at, step in danced { step == run[at % run.size] }
  claim every ban in bans { danced[from..to] != ban }

  start = from % run.size
  prove every ban in bans {
    if danced[from..to] == ban { comes_at(ban, run, start) }
  }
}
