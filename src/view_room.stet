// How much of the terminal each part of a screen may take. A screen's list gets what's left, so
// these keep the rest small enough, down to 40 columns by 12 rows.
part of view

data Room { columns: Size, rows: Size }

// The columns inside a panel's border and padding, which are also all that its title gets.
fn Room.panel_columns(self) -> Size { max(1, @columns - 4) }

fn Room.detail_rows(self) -> Size { (@rows - 8).clamp(1, 6) }

fn Room.preview_rows(self) -> Size { (@rows - 15).clamp(0, 9) }

// The dialog's border, question and keys take four rows.
fn Room.year_rows(self) -> Size { (@rows - 4).clamp(1, 12) }

fn Room.fits_whole_warning(self) -> Bool { @rows >= 24 }

// A short terminal goes without the program's title and the comparison's lower panel.
fn Room.is_short(self) -> Bool { @rows < 20 }

fn Room.is_narrow(self) -> Bool { @columns < 80 }
