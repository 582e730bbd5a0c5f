// The rows that were rejected for the reasons that --stop-on names.
import ./results { Place, Row }

// The rows of one reason, over the whole import.
pub data Rejections {
  reason: Text,
  first: Place,
  rows: Size = 0,
  only_school: Text?,  // None unless every one of the rows is this school's.
}

const too_many_rows = 10

pub type NamedReasons {
  pub readonly names: Set<Text>,
  by_reason: Map<Text, Rejections> = Map(),  // In the order of their first rows.
  pub readonly seen: ProofOnly<List<Row>> = proof_only([]),
}
  claim every reason: Text {
    if @by_reason.get(reason) is some(counted) {
      @names.has(reason) and counted.reason == reason and counted.describes(@seen)
    } else {
      not @names.has(reason) or count_of(@seen, reason) == 0
    }
  }

pub fn NamedReasons.new(names: [Text]) -> NamedReasons {
  claim every reason: Text { result.names.has(reason) == names.has(reason) }
  claim result.seen.size == 0

  NamedReasons { names: Set.of(names) }
}

pub fn NamedReasons.add(edit self, row: Row) {
  claim @seen == old @seen + [row] and identical(@names, old @names)

  @seen = proof_only(@seen + [row])
  reason = row.rejection else return
  if not @names.has(reason) { return }
  edit counted = @by_reason.get_or_insert_by(reason, () => {
    Rejections { reason, first: row.place, only_school: row.school }
  })

  counted.rows += 1
  if counted.only_school != row.school { counted.only_school = none }
}

// Of the reasons that have too many rows, and not just one school's, the one that came first.
pub fn NamedReasons.general_failure(self) -> Rejections? {
  claim if result is some(counted) {
    @names.has(counted.reason)
      and counted.describes(@seen)
      and fails_generally(@seen, counted.reason)
  }

  claim if result is none {
    every reason: Text { not (@names.has(reason) and fails_generally(@seen, reason)) }
  }

  for _, counted in @by_reason {
    invariant every done, earlier in @by_reason {
      _rest.has(done) or earlier.rows < 10 or earlier.only_school is not none
    }

    if counted.rows >= too_many_rows and counted.only_school is none { return counted }
  }

  prove every reason: Text { not (@names.has(reason) and fails_generally(@seen, reason)) } by {
    if @by_reason.get(reason) is some(counted) and counted.only_school is some(school) {
      prove count_outside(@seen, reason, school) == 0
    }
  }

  none
}

// The reasons that have too many rows, but just one school's. They never stop an import.
pub fn NamedReasons.in_single_schools(self) -> List<Rejections> {
  claim if result.is_empty() {
    every reason: Text {
      if @names.has(reason) and count_of(@seen, reason) >= 10 { fails_generally(@seen, reason) }
    }
  }

  @by_reason.values()
    .filter(counted => counted.rows >= too_many_rows and counted.only_school is not none)
}

pub spec fn count_of(rows: [Row], reason: Text) -> Int {
  rows.count(row => row.rejection == reason)
}

pub spec fn count_outside(rows: [Row], reason: Text, school: Text) -> Int {
  rows.count(row => row.rejection == reason and row.school != school)
}

// Ten rows were rejected for this reason, and no school has all of those that were.
pub spec fn fails_generally(rows: [Row], reason: Text) -> Bool {
  count_of(rows, reason) >= 10 and every school: Text { count_outside(rows, reason, school) > 0 }
}

pub spec fn Rejections.describes(self, rows: [Row]) -> Bool {
  @rows == count_of(rows, @reason) and @rows > 0 and every school: Text {
    (@only_school == school) == (count_outside(rows, @reason, school) == 0)
  }
}
