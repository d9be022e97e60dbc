// How much of the terminal each part of a screen may take. A screen's list gets what's left, so
// these keep the rest small enough, down to 40 columns by 12 rows.
part of view

data Room { columns: Size, rows: Size }

// The columns inside a panel's border and padding, which are also all that its title gets.
fn Room.panel_columns(self) -> Size { max(1, @columns - 4) }

fn Room.detail_rows(self) -> Size { (@rows - 8).clamp(1, 6) }

fn Room.preview_rows(self) -> Size { (@rows - 15).clamp(0, 9) }

// The dialog's border, question and keys take four rows.
fn Room.year_rows(self) -> Size { (@rows - 4).clamp(1, 12) }

// A short terminal goes without the program's title and the comparison's lower panel.
fn Room.is_short(self) -> Bool { @rows < 20 }

fn Room.is_narrow(self) -> Bool { @columns < 80 }

type WarningForm = full | one_line | hidden

// How many areas aren't compared always stays, and the other warnings give way.
fn Room.form_of(self, warning: Warning) -> WarningForm {
  is_tall = @rows >= 24
  match warning {
    :incomplete(_) => if is_tall { :full } else { :one_line }
    :doubts(_, _) => if is_tall { :one_line } else { :hidden }
    :late_splits(_, _, _) => if is_tall and not @is_narrow() { :one_line } else { :hidden }
  }
}
