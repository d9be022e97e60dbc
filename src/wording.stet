// How districts, numbers and warnings are put into words.
import ./comparison { Totals }
import ./figures { Count }
import ./history { District }
import ./report { Warning }

pub fn lifespan(district: District) -> Text {
  match (district.began, district.ended) {
    (none, none) => "no changes"
    (none, some(ended)) => "until {ended}"
    (some(began), none) => "since {began}"
    (some(began), some(ended)) => "{began} to {ended}"
  }
}

pub fn count(figure: Count?) -> Text { figure?.with_commas() else "no figure" }

fn sign(change: Int) -> Str {
  if change > 0 { "+" } else if change < 0 { "-" } else { "" }
}

pub fn change(totals: Totals) -> Text {
  "{sign(totals.change())}{totals.change().abs().with_commas()}"
}

// Returns none if there was nothing to begin with.
pub fn percent(totals: Totals) -> Text? {
  tenths = (try totals.per_mille()).abs()
  "{sign(totals.change())}{tenths / 10}.{tenths % 10}"
}

pub fn full_warning(warning: Warning) -> Text {
  match warning {
    // A missing figure may be the only sign of a missing change, which could affect other areas
    // too.
    :incomplete(count) => {
      subject = count.with_noun("area lacks a figure, and isn't", "areas lack a figure, and aren't")
      "{subject} compared. If that's because a change isn't listed, other areas may be wrong too."
    }
    :doubts(doubt_count, suspect_count) => {
      counts = "{doubt_count.with_noun("doubt")} and {suspect_count.with_noun("suspect area")}"
      "the comparison has {counts}. To list the doubts, use --doubts with --from and --to."
    }
    :late_splits(count, first_line, year) => {
      subject = count.with_noun("split is", "splits are")
      "{subject} dated partway through {year}, starting on line {first_line} of the changes. "
        + "Such a split is taken to come before that year's count. "
        + "Any that came after it should be dated in {year + 1}."
    }
  }
}

// The count comes first, since a narrow screen cuts off the rest. Doubts that make no area suspect
// get no line, since the screen names the key that lists them.
pub fn one_line_warning(warning: Warning) -> Text? {
  match warning {
    :incomplete(count) => {
      subject = count.with_noun("area isn't", "areas aren't")
      "{subject} compared. If a change isn't listed, others may be wrong."
    }
    :doubts(_, 0) => none
    :doubts(_, suspect_count) => {
      subject = suspect_count.with_noun("area is", "areas are")
      "{subject} suspect (?), and may count a row meant for another district."
    }
    :late_splits(count, _, year) =>
      "{count.with_noun("split")} in {year} may have come after the count."
  }
}
