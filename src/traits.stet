// The parts that a television is made of, such as its processor or its firmware.

// Names have one spelling, so that "Firmware" can't quietly be another trait than "firmware".
pub type TraitName = Text
  where 1 <= it.size <= 40 and it.bytes.all(byte => byte is 'a'..='z' | '0'..='9' | '_'),
    "must have 1 to 40 lower-case letters, digits or underscores"

// The traits that a test depends on. With none, its passes would carry over to every model.
pub type Tags = List<TraitName> where 1 <= it.size <= 32, "must name 1 to 32 traits"

pub type TraitValue = Text
  where it.size <= 200 and not it.is_blank(), "must have 1 to 200 bytes, and not be blank"

pub const max_traits = 64

// This copy of `max_traits` has to stay a number. saved/ records the type as it's written, so
// naming the limit here would make the stored models look like a new layout.
pub type Traits = Map<TraitName, TraitValue> where 1 <= it.size <= 64, "must have 1 to 64 traits"

// A trait that a model doesn't declare matches nothing, not even another model's silence.
pub spec fn is_exact_match(tags: Tags, a: Traits, b: Traits) -> Bool {
  every name in tags { a.has(name) and b.has(name) and a.get(name) == b.get(name) }
}

pub fn match_on(tags: Tags, a: Traits, b: Traits) -> Bool {
  claim result == is_exact_match(tags, a, b)

  tags.all(name => a.get(name) is some(value) and b.get(name) == value)
}

// A model's values for these tags, or none if it doesn't declare one of them.
pub fn values_of(tags: Tags, traits: Traits) -> List<Text>? {
  claim (result is not none) == is_exact_match(tags, traits, traits)
  claim if result is some(values) { has_values(tags, traits, values) }

  var values = List<Text>()
  for name in tags { values.push(try traits.get(name)) }
  values
}

pub spec fn has_values(tags: Tags, traits: Traits, values: [Text]) -> Bool {
  values.size == tags.size and every at, name in tags { traits.get(name) == values[at] }
}

// So grouping models by their values is the same as matching them.
pub proof fn values_decide_match(tags: Tags, a: Traits, values: [Text], b: Traits, others: [Text]) {
  require has_values(tags, a, values), has_values(tags, b, others)
  claim (values == others) == is_exact_match(tags, a, b)
}
