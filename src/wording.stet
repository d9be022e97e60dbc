// How districts and numbers are put into words.
import ./history { District }

pub fn lifespan(district: District) -> Text {
  match (district.began, district.ended) {
    (none, none) => "unchanged"
    (none, some(ended)) => "until {ended}"
    (some(began), none) => "since {began}"
    (some(began), some(ended)) => "{began} to {ended}"
  }
}
