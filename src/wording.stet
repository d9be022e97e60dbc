// How districts and numbers are put into words.
import ./figures { Count }
import ./history { District }

pub fn lifespan(district: District) -> Text {
  match (district.began, district.ended) {
    (none, none) => "no changes"
    (none, some(ended)) => "until {ended}"
    (some(began), none) => "since {began}"
    (some(began), some(ended)) => "{began} to {ended}"
  }
}

pub fn count(figure: Count?) -> Text { figure?.with_commas() else "no figure" }
