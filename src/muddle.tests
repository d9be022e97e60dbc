// Random files for the tests, which are full of namesakes, reused codes and missing rows.
import ./history { History }
import ./samples { history_of }

// These are often alike, and their order as text isn't their order as numbers or without case.
const codes: [Str; 8] = ["1", "01", "10", "9", "0", "00", "a", "A"]
const names: [Str; 4] = ["ash", "ÄSH", "Birch", "Elm"]

pub data Named { code: u8, name: u8 }
pub data Counted { year: u8, district: Named, is_blank: Bool }
pub data Changed { year: u8, kind: u8, from: Named, to: Named }

// The `steady` districts have a figure in both years, so that there are areas to compare.
pub data Muddle { counted: List<Counted>, steady: List<Named>, changed: List<Changed> }

fn Named.cells(self) -> Text { "{codes[@code % 8]},{names[@name % 4]}" }

// Leaves out each row that would have the files refused.
pub fn Muddle.history(self) -> History {
  var counted = copy @counted.first_items(8)
  for district in @steady.first_items(4) {
    for year in [u8(2), 1] { counted.push(Counted { year, district, is_blank: false }) }
  }

  var figure_rows = "2010,5,Oak,1\n2020,5,Oak,2\n", change_rows = ""
  for _, row in Map.of(counted, row => ((row.year % 3, row.district.code % 8), row)) {
    count = if row.is_blank { "" } else { "5" }
    figure_rows.add("{2000 + 10 * Int(row.year % 3)},{row.district.cells()},{count}\n")
  }

  for row in @changed.first_items(4) {
    kind = ["merger", "split", "rename"][row.kind % 3]
    line = "{2005 + 5 * Int(row.year % 5)},{kind},{row.from.cells()},{row.to.cells()}\n"
    _ = history_of([figure_rows], [change_rows + line]) catch _ { continue }
    change_rows.add(line)
  }

  history_of([figure_rows], [change_rows])
}
