// The records that a lab keeps, and the store that holds them.
import time { Date }
import unicode
import ./look_alike { appearance }

// Names an instrument or a record. Names are compared exactly, so one that has a space at either
// end or an invisible character is refused: it would look like another, and break a chain unseen.
pub type Name = Text where is_name(it), "must be printable text, with no space at either end"

pub fn is_name(text: Str) -> Bool {
  chars = text.char_list()
  (some(first), some(last)) = (chars.first(), chars.last()) else return false
  not first.is_space() and not last.is_space() and not chars.any(is_invisible)
}

// Whatever shows as nothing, or as a space that isn't the plain one. Unicode counts the last four
// as symbols or marks, though they're drawn blank.
fn is_invisible(c: Char) -> Bool {
  if c is ' '..='~' { return false }
  not unicode.is_printable(c)
    or unicode.is_default_ignorable(c)
    or c is '\u{2800}' | '\u{fffc}' | '\u{16fe4}' | '\u{1d159}'
}

// What a comparison was, and how it came out. An adjusted calibration found the instrument out of
// tolerance and left it within tolerance, so it's both a failure and a recalibration.
pub table Outcome      | is_calibration: Bool | is_failure: Bool | leaves_in_tolerance: Bool {
  passed_calibration   | true                 | false            | true
  adjusted_calibration | true                 | true             | true
  failed_calibration   | true                 | true             | false
  passed_check         | false                | false            | true
  failed_check         | false                | true             | false
}

// A calibration or a check of `instrument` against `standard`.
pub data Comparison {
  id: Name,
  date: Date,
  instrument: Name,
  standard: Name,
  outcome: Outcome,
  note: Text = "",
}

pub data Measurement { id: Name, date: Date, instrument: Name, note: Text = "" }

pub type Record = comparison(Comparison) | measurement(Measurement)

pub fn Record.id(self) -> Str {
  match self {
    :comparison(comparison) => comparison.id
    :measurement(measurement) => measurement.id
  }
}

// Why a record wasn't stored.
pub type Refusal = id_in_use | own_standard | look_alike(name: Text, other: Text)

pub fn Refusal.message(self) -> Text {
  match self {
    :id_in_use => "a different record has the same id"
    :own_standard => "an instrument can't be its own standard"
    :look_alike(name, other) =>
      "the names {name} and {other} look the same, but are typed with different characters"
  }
}

// A lab's records, by id. Two labs are equal if they have the same records, entered in any order.
pub type Lab {
  pub readonly records: Map<Text, Record>,
  // The name of each instrument, by its appearance.
  spellings: Map<Text, Text>,
}
  claim every id, record in @records { record.id() == id }
  claim every name: Text {
    if @has_name(name) { @spellings.get(appearance(name)) == name }
  }
  claim every key, name in @spellings { @has_name(name) and key == appearance(name) }

pub Lab is Equal

pub spec fn Lab.has(self, record: Record) -> Bool {
  any _, stored in @records { stored == record }
}

pub spec fn Lab.has_name(self, name: Text) -> Bool {
  any _, record in @records { names(record, name) }
}

// No lab has two instruments that a person would take for one.
pub proof fn names_that_look_the_same_are_one(lab: Lab, one: Name, other: Name) {
  require lab.has_name(one), lab.has_name(other)
  claim if appearance(one) == appearance(other) { one == other }
}

pub fn Lab.new() -> Lab { Lab { records: Map(), spellings: Map() } }

// Stores a record. One that's already there counts once, so overlapping exports can be combined.
pub fn Lab.add(edit self, take record: Record) {
  claim fails
    == (is_own_standard(old record)
      or any id, stored in old @records { id == (old record).id() and stored != old record }
      or has_look_alike(old self, old record))
  claim if fails { identical(self, old self) }
  claim if succeeds { @records.get((old record).id()) == old record }
  claim every other: Text {
    other == (old record).id() or @records.get(other) == (old @records).get(other)
  }

  if record is :comparison(comparison)
      and appearance(comparison.instrument) == appearance(comparison.standard) {
    fail Refusal.own_standard
  }

  id = copy record.id()
  if @records.get(id) is some(stored) and stored != record { fail Refusal.id_in_use }

  match record {
    :measurement(Measurement { instrument, .. }) => {
      @check_spelling(instrument)
      @spellings[appearance(instrument)] = instrument
    }
    :comparison(Comparison { instrument, standard, .. }) => {
      @check_spelling(instrument)
      @check_spelling(standard)
      @spellings[appearance(instrument)] = instrument
      @spellings[appearance(standard)] = standard
    }
  }

  @records[id] = record
}

// Two spellings would be traced as two instruments, and cut a chain where nobody could see it.
fn Lab.check_spelling(self, name: Name) {
  if @spellings.get(appearance(name)) is some(other) and other != name {
    fail Refusal.look_alike(name, other)
  }
}

spec fn has_look_alike(lab: Lab, record: Record) -> Bool {
  any name: Text, other: Text {
    names(record, name)
      and lab.has_name(other)
      and name != other
      and appearance(name) == appearance(other)
  }
}

spec fn is_own_standard(record: Record) -> Bool {
  record is :comparison(comparison)
    and appearance(comparison.standard) == appearance(comparison.instrument)
}

// Returns the records in the order of their ids, which hides the order that they were entered in.
pub fn Lab.in_id_order(self) -> List<Record> {
  claim every record: Record { result.has(record) == @has(record) }
  claim result.all_distinct(record => record.id())

  @records.values().sorted_by(record => record.id())
}

// Labs with the same records list them in the same order.
pub proof fn id_order_is_canonical(a: Lab, b: Lab) {
  require a.records == b.records
  claim a.in_id_order() == b.in_id_order()

  permutation_of_equal_maps(a.records, b.records)
  same_members_sorted(a.in_id_order(), b.in_id_order(), (x, y) => x.id() < y.id())
}

// Returns the instruments and standards that records name but that have no calibration, sorted.
pub fn Lab.uncalibrated(self) -> List<Text> {
  claim every name: Text {
    result.has(name)
      == ((any _, record in @records { names(record, name) })
        and not any _, record in @records { calibrates(record, name) })
  }

  var named = Set<Text>(), calibrated = Set<Text>()
  for _, record in @records {
    invariant every name: Text {
      named.has(name) == any id, done in @records { not _rest.has(id) and names(done, name) }
    }

    invariant every name: Text {
      calibrated.has(name)
        == any id, done in @records { not _rest.has(id) and calibrates(done, name) }
    }

    match record {
      :measurement(measurement) => named.add(measurement.instrument)
      :comparison(comparison) => {
        named.add(comparison.instrument)
        named.add(comparison.standard)
        if comparison.outcome.is_calibration { calibrated.add(comparison.instrument) }
      }
    }
  }

  named.difference(calibrated).keys().sorted()
}

// Returns the instruments that were calibrated, but that took no measurement and were no
// comparison's standard, sorted.
pub fn Lab.unused(self) -> List<Text> {
  claim every name: Text {
    result.has(name)
      == ((any _, record in @records { calibrates(record, name) })
        and not any _, record in @records { relies_on(record, name) })
  }

  var calibrated = Set<Text>(), used = Set<Text>()
  for _, record in @records {
    invariant every name: Text {
      calibrated.has(name)
        == any id, done in @records { not _rest.has(id) and calibrates(done, name) }
    }

    invariant every name: Text {
      used.has(name) == any id, done in @records { not _rest.has(id) and relies_on(done, name) }
    }

    match record {
      :measurement(measurement) => used.add(measurement.instrument)
      :comparison(comparison) => {
        used.add(comparison.standard)
        if comparison.outcome.is_calibration { calibrated.add(comparison.instrument) }
      }
    }
  }

  calibrated.difference(used).keys().sorted()
}

// Returns the names that differ from another only in case, with each next to its twins.
pub fn Lab.differing_in_case(self) -> List<Text> {
  @spellings.values()
    .sorted()
    .group_by(name => unicode.name_key(appearance(name)))
    .values()
    .filter(twins => twins.size > 1)
    .flat_map(twins => twins)
}

spec fn relies_on(record: Record, name: Text) -> Bool {
  match record {
    :measurement(measurement) => measurement.instrument == name
    :comparison(comparison) => comparison.standard == name
  }
}

spec fn names(record: Record, name: Text) -> Bool {
  match record {
    :measurement(measurement) => measurement.instrument == name
    :comparison(comparison) => comparison.instrument == name or comparison.standard == name
  }
}

spec fn calibrates(record: Record, name: Text) -> Bool {
  record is :comparison(comparison)
    and comparison.instrument == name
    and comparison.outcome is not :passed_check | :failed_check
}
