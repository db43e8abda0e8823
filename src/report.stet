// What the commands print.
import big { Nat }
import unicode
import ./catalog { Catalog, Ending }

table heading(ending: Ending) -> Str {
  :loops    => "loop"
  :switches => "repeat on the other side"
}

fn amount(count: Nat) -> Text { count.decimal().with_commas() }

pub fn counts(catalog: Catalog, ending: Ending?) -> Text {
  var rows: List<List<Text>> = [["", "phrases"]]
  for each_ending in Ending.all {
    if ending is none or ending == each_ending {
      rows.push([heading(each_ending), amount(catalog.count(each_ending))])
    }
  }

  if ending is none { rows.push(["in all", amount(catalog.count())]) }
  unicode.format_table(rows, [:left, :right])
}
