// Short ways to write the values that the tests of decisions need.
import crc
import ./history { Grant, History, Run }
import ./traits { TraitName, Traits, TraitValue }

// `parts` is written as "processor=mt96 firmware=1.0".
pub fn traits_of(parts: Str) -> Traits {
  var found = Map<TraitName, TraitValue>()
  for word in parts.words() {
    (name, value) = word.cut('=')
    found[name] = value else panic("a trait needs a value")
  }

  found
}

// `runs` is written as "fail pass?", where ? is pending and ! is rejected. Model a's runs get the
// ids a0, a1 and so on.
pub fn history_of(model_id: Str, parts: Str, runs: Str = "") -> History {
  design = Size(crc.crc32(0, parts.words().list().sorted().join(" ")))
  var made = History {
    model_id,
    television_id: model_id,
    traits: Frozen.of(traits_of(parts)),
    design,
  }

  for word in runs.words() {
    made.runs.push(Run {
      id: "{model_id}{made.runs.size}",
      outcome: if word.starts_with("pass") { :passed } else { :failed },
      review: if word.ends_with("?") {
        :pending
      } else if word.ends_with("!") {
        :rejected
      } else {
        :verified
      },
    })
  }

  made
}

pub const now: Moment = Moment.epoch()

// Adds a waiver that ends this long after `now`. Its id is that length, such as "1h".
pub fn waived_for(length: Duration, take history: History) -> History {
  history.grants.push(Grant { id: "{length}", expires_at: now + length })
  history
}
