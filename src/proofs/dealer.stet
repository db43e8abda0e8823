// Counting arguments, which turn the size of a set of numbers into facts about phrases.
part of dealer

proof fn all_are_taken(grid: Grid, ending: Ending?, taken: Set<Nat>, wanted: Int) {
  require taken.size >= phrase_count(grid, ending), is_counted(grid, wanted, ending)
  require every number in taken { is_counted(grid, number.value(), ending) }
  claim has_number(taken, wanted)

  prove every a: Nat, b: Nat { (a == b) == (a.value() == b.value()) } by { a.equals_by_value(b) }

  low = lowest_number(grid, ending)
  pigeonhole_in_range(taken.keys(), number => number.value(), low, low + phrase_count(grid, ending))
}

proof fn numbers_tell_phrases_apart(grid: Grid, hand: [Numbered]) {
  require hand.all_distinct(dealt => dealt.number), every dealt in hand { dealt.is_true_to(grid) }
  claim hand.all_distinct(dealt => dealt.phrase)

  prove every a: Nat, b: Nat { (a == b) == (a.value() == b.value()) } by { a.equals_by_value(b) }
}

proof fn members_are_counted_once(members: [Nat], low: Int, size: Int) {
  require members.all_distinct(member => member.value())
  require every member in members { 0 <= member.value() - low < size }
  claim range_list(0, size).count(at => members.any(member => member.value() == low + at))
    == members.size

  if members.last() is some(last) {
    others = members[..members.size - 1]
    members_are_counted_once(others, low, size)
    count_differs_at(
      range_list(0, size),
      last.value() - low,
      at => members.any(member => member.value() == low + at),
      at => others.any(member => member.value() == low + at),
    )
  }
}

proof fn opposite_counts<T: Exact>(
  items: [T],
  by_item: fn(T) -> Bool,
  by_position: fn(Int) -> Bool,
) {
  require every at, item in items { by_item(item) != by_position(at) }
  claim items.count(by_item) + range_list(0, items.size).count(by_position) == items.size

  if items.size > 0 {
    opposite_counts(items[..items.size - 1], by_item, by_position)
  }
}

proof fn the_rest_are_fresh(grid: Grid, ending: Ending?, practice: Practice, practiced: Set<Nat>) {
  require every number in practiced { is_counted(grid, number.value(), ending) }
  require every run: Phrase {
    if is_wanted(grid, ending, run) {
      has_number(practiced, number_of(grid, run)) == practice.includes(grid, run)
    }
  }

  require every number in practiced {
    any run: Phrase {
      grid.is_phrase(run) and number_of(grid, run) == number.value()
    }
  }

  claim fresh_count(grid, ending, practice) == phrase_count(grid, ending) - practiced.size

  low = lowest_number(grid, ending)
  listed = all_phrases(grid, ending)
  members = practiced.keys()
  phrases_are_listed_by_number(grid, ending)
  prove every at, phrase in listed {
    practice.includes(grid, phrase) == has_number(practiced, low + at)
  } by {
    prove every run: Phrase {
      if grid.is_phrase(run) and number_of(grid, run) == low + at { run == phrase }
    } by {
      no_two_phrases_share_a_number(grid, run, phrase)
    }
  }

  prove every a: Nat, b: Nat { (a == b) == (a.value() == b.value()) } by { a.equals_by_value(b) }
  members_are_counted_once(members, low, listed.size)
  opposite_counts(
    listed,
    phrase => not practice.includes(grid, phrase),
    at => members.any(member => member.value() == low + at),
  )
}
