// The stored rows, and their indexes. saved/ records their layout, so that older data still opens.
part of state

pub type Name = Text
  where it.size <= 200 and not unicode.trim(it).is_empty(),
    "must have 1 to 200 bytes, and not be blank"

pub type Notes = Text where it.size <= 2_000

pub type Reason = Text
  where it.size <= 2_000 and not unicode.trim(it).is_empty(),
    "must have 1 to 2000 bytes, and not be blank"

// A company that makes televisions.
pub data Maker { name: Name }

// Engineers and product owners work for the streaming service. `maker` holds a maker's id.
pub type Role = engineer | product_owner | maker(Text)
pub data Person { name: Text, role: Role }

pub data Test { name: Name, tags: Tags, is_retired: Bool = false }

// A model's traits never change, so each result stays true of the parts that were tested. New
// firmware is a new model, which is the next version of the same television.
pub data Model { name: Name, traits: Traits, is_withdrawn: Bool = false, lineage: Lineage? = none }

// Where a version after the first came from. A television is known by its first version's id.
pub data Lineage { television_id: Text, previous_id: Text, version: Int }

pub fn Model.version(self) -> Int { @lineage?.version else 1 }

// `id` is this model's own.
pub fn Model.television_id(self, id: Str) -> Text { @lineage?.television_id else id }

pub fn Model.check_active(self) {
  if @is_withdrawn {
    fail error.conflict("the model is withdrawn", code: "withdrawn")
  }
}

// Each key begins with the maker's id. A version has at most one successor.
pub data ModelIndexes { television: store.Index<(Text, Text)>, previous: store.Index<(Text, Text)> }

pub ModelIndexes is store.Indexes<(Text, Text), Private<Model>> {
  fn add_keys(edit self, key: (Text, Text), stored: Private<Model>) {
    (maker_id, model) = (key.0, stored.read_for_index(@television))
    @television.add((maker_id, model.television_id(key.1)))
    if model.lineage is some(lineage) { @previous.add_unique((maker_id, lineage.previous_id)) }
  }
}

// Who did something, and when. The name is copied, since the account may be removed.
pub data Stamp is Json { account_id: Text, name: Text, at: Moment }

// A decision that something no longer counts.
pub data Reversal is Json { by: Stamp, reason: Reason }

pub data TestResult {
  model_id: Text,
  test_id: Text,
  outcome: Outcome,
  notes: Notes,
  reported: Stamp,
  verified: Stamp? = none,
  rejected: Reversal? = none,
}

pub fn TestResult.review(self) -> Review {
  claim (result == :rejected) == (@rejected is not none)
  claim (result == :verified) == (@verified is not none and @rejected is none)

  if @rejected is not none {
    :rejected
  } else if @verified is not none {
    :verified
  } else {
    :pending
  }
}

// Each key begins with the maker's id.
pub data ResultIndexes { model: store.Index<(Text, Text)>, pending: store.Index<Text> }

pub ResultIndexes is store.Indexes<(Text, Text), Private<TestResult>> {
  fn add_keys(edit self, key: (Text, Text), stored: Private<TestResult>) {
    (maker_id, row) = (key.0, stored.read_for_index(@model))
    @model.add((maker_id, row.model_id))
    if row.review() == :pending { @pending.add(maker_id) }
  }
}

pub const max_waiver_days = 366

pub data Waiver {
  model_id: Text,
  test_id: Text,
  reason: Reason,
  expires_at: Moment,
  granted: Stamp,
  revoked: Reversal? = none,
}

pub data Certificate { model_id: Text, issued: Stamp, lines: List<Line> }

pub data CertificateIndexes { model: store.Index<(Text, Text)> }

pub CertificateIndexes is store.Indexes<(Text, Text), Private<Certificate>> {
  fn add_keys(edit self, key: (Text, Text), stored: Private<Certificate>) {
    @model.add((key.0, stored.read_for_index(@model).model_id))
  }
}
