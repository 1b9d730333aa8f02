// Tells which of a maker's models are twins. A design is a whole set of traits with their values,
// in any order. Each gets a number, since comparing the traits again for every test would be slow.
import ./traits { Traits }

pub type Designs { numbers: Map<List<(Text, Text)>, Size> = Map() }

pub fn Designs.new() -> Designs { Designs {} }

// Two models get the same number just if they're twins.
pub fn Designs.number_of(edit self, traits: Traits) -> Size {
  listing: List<(Text, Text)> = traits.keys().sorted().map(name => (name, traits[name]))
  @numbers.get_or_insert(listing, @numbers.size)
}
