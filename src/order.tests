fn Order.accepts(self, run: [Int]) -> Bool {
  var state: State = 0
  for step in run { state = @after(state, step) }
  @closes(state)
}

test "a ban holds from the end into the beginning" {
  (hop, toe) = (0, 1)
  order = Order([[hop, hop, hop]], 2)
  expect not order.accepts([hop, toe, hop, hop]) and not order.accepts([hop, hop, toe, hop])
  expect not order.accepts([hop]) and not order.accepts([hop, hop])
  expect order.accepts([hop, toe, hop]) and order.accepts([toe])
}

type Letter = Int where 0 <= it <= 3

test "a run is accepted just when three rounds of it have no ban" (
  drawn: [(Letter, Letter, Letter?)?; 5],
) {
  bans: List<Ban> = drawn.filter_map(ban => {
    (a, b, c) = try ban
    Ban.of(if c is some(third) { [a, b, third] } else { [a, b] })
  })

  order = Order(bans, 4)
  for size in 1..=5 {
    for digits in 0..4.pow(size) {
      run = List.filled_by(size, at => digits / 4.pow(at) % 4)
      rounds = (run + run + run).map(step => "{step}").join("")
      is_banned = bans.any(ban => rounds.contains(ban.map(step => "{step}").join("")))
      expect order.accepts(run) == not is_banned
    }
  }
}

test "steps that no ban names are forgotten" {
  expect Order([], 60).memories.size == 1

  // After its first two steps, a run may begin with 1, may end with 0, or is broken.
  expect Order([[0, 1]], 60).memories.size == 1 + 60 + 4 + 1
}
