// The adults of a house, and the one who was drawn from them.
import ../share/invisible { looks_empty }

pub type AdultName = Text
  where not it.is_blank() and it.char_count() <= 80, "Keep each name to 80 characters."

pub type Adults = List<AdultName> where 1 <= it.size <= 50, "List from 1 to 50 adults."

// `chosen` is a position in `adults`.
pub data Draw { adults: Adults, chosen: Int } where 0 <= chosen < adults.size

pub data Listing { draw: Draw, lister_id: Text, listed_at: Moment }

pub fn draw_from(adults: Adults) -> Draw {
  // An earlier release may have saved a name that can't be seen, so this isn't in `AdultName`.
  proved require every name in adults { not looks_empty(name) }

  // There's one throw of a fair die with a side for each adult, and it stands.
  claim Random.below.calls.size == 1
  claim last Random.below(sides) returned thrown
    and sides == adults.size
    and result.chosen == thrown
  claim result.adults == adults

  Draw { adults, chosen: Random.below(adults.size) }
}

pub fn Draw.resident(self) -> Text { @adults[@chosen] }
