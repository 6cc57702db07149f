// A house, as it's saved.

pub type Address = Text
  where not it.is_blank() and it.char_count() <= 100, "Enter an address of up to 100 characters."

pub type Remark = Text where it.char_count() <= 300, "Keep this to 300 characters."

// Many village houses have no number, so `directions` says how to find one.
pub data Location { address: Address, directions: Remark }

pub data House { location: Location }
