// Tells which of a maker's models are twins. A design is a whole set of traits with their values,
// in any order. Each gets a number, since comparing the traits again for every test would be slow.
import ./traits { Traits }

pub type Designs { numbers: Map<List<(Text, Text)>, Size> = Map() }
  claim every listing, number in @numbers {
    number < @numbers.size and every other, its in @numbers { its != number or other == listing }
  }

pub fn Designs.new() -> Designs { Designs {} }

pub spec fn Designs.has(self, traits: Traits, number: Size) -> Bool {
  any listing, its in @numbers { its == number and is_listing(traits, listing) }
}

pub fn Designs.number_of(edit self, traits: Traits) -> Size {
  claim @has(traits, result)
  claim every earlier: Traits, number: Size {
    if (old self).has(earlier, number) { @has(earlier, number) }
  }

  @numbers.get_or_insert(listing_of(traits), @numbers.size)
}

// Two models get the same number just if they're twins.
pub proof fn numbers_decide_twins(designs: Designs, a: Traits, of_a: Size, b: Traits, of_b: Size) {
  require designs.has(a, of_a), designs.has(b, of_b)
  claim (of_a == of_b) == (a == b)

  prove every x, _ in designs.numbers {
    every y, _ in designs.numbers {
      if is_listing(a, x) and is_listing(b, y) { (x == y) == (a == b) }
    }
  } by {
    listings_decide_twins(a, x, b, y)
  }
}

// A Map can't be a key, so this lists the traits in the order of their names.
fn listing_of(traits: Traits) -> List<(Text, Text)> {
  claim is_listing(traits, result)

  traits.keys().sorted().map(name => (name, traits[name]))
}

spec fn is_listing(traits: Traits, listing: [(Text, Text)]) -> Bool {
  listing.strictly_sorted((a, b) => a.0 < b.0)
    and (every pair in listing { traits.get(pair.0) == pair.1 })
    and every name, value in traits { listing.has((name, value)) }
}

proof fn listings_decide_twins(a: Traits, of_a: [(Text, Text)], b: Traits, of_b: [(Text, Text)]) {
  require is_listing(a, of_a), is_listing(b, of_b)
  claim (of_a == of_b) == (a == b)

  if a == b { same_members_sorted(of_a, of_b, (x, y) => x.0 < y.0) }
}
