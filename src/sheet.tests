// What both files have to do alike.
import ./changes
import ./figures
import ./samples { changes_file, figures_file, refusal_of }

fn figures_of(cell: Str) -> Text { figures_file(["{cell},1,Ash,5"]) }

fn changes_of(cell: Str) -> Text { changes_file(["{cell},split,1,Ash,2,Birch"]) }

test "every year from 1000 on is read as it's written, however many zeros lead it" {
  for year in 1000..=9999 {
    for cell in ["{year}", "0{year}"] {
      expect figures.parse(figures_of(cell)).rows[0].year == year
    }

    for cell in ["{year}", "0{year}", "{year}-04-01"] {
      expect changes.parse(changes_of(cell))[0].year() == year
    }
  }
}

test "every year under 1000 is refused, and the message asks for four digits" {
  for year in 0..1000 {
    for cell in ["{year}", year.zero_pad(2), year.zero_pad(4)] {
      for refusal in [
        refusal_of(() => { _ = figures.parse(figures_of(cell)) }),
        refusal_of(() => { _ = changes.parse(changes_of(cell)) }),
        refusal_of(() => { _ = changes.parse(changes_of("{cell}-04-01")) }),
      ] {
        expect refusal.starts_with("2: \"{cell}") and refusal.contains("use a four-digit year")
      }
    }
  }
}
