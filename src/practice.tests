import ./changes { Change, Name }

test "practicing a phrase again moves it to the end" {
  var practice = Practice()
  practice.record([["a"], ["a", "b"], ["b"]])
  practice.record([["a"]])
  expect practice.forget(["b"])
  expect practice.phrases == [["a", "b"], ["a"]]
}

// A record that she has edited may list a phrase twice, and then its last place is what counts.
fn Practice.order(self) -> List<Spelling> { Set.of(@phrases.reversed()).keys().reversed() }

test "an undo leaves the record as if the deal had never been made" (
  earlier: List<Name>,
  hand: [Name; 4],
  since: [Change?; 3],
) {
  var undealt = Practice { phrases: earlier.map(name => name.spelling()) }
  var practice = copy undealt
  practice.record(Set.of(hand.map(name => name.spelling())).keys())
  for change in since.filter_map(change => change) {
    change.apply(edit practice)
    change.apply(edit undealt)
  }

  practiced = practice.order().size
  expect practice.take_back() == practiced - undealt.order().size
  expect practice.order() == undealt.order()
  expect practice.take_back() fails NoDeal {}
}

test "an undo neither counts nor brings back what she has deleted from the file" {
  var practice = Practice { phrases: [["hop"], ["toe"], ["heel"]] }
  practice.record([["step"], ["stamp"], ["toe"], ["heel"]])
  practice.phrases = [["stamp"], ["heel"]]
  expect practice.take_back() == 1
  expect practice.phrases == [["heel"]]
}
