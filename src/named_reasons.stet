// The rows that were rejected for the reasons that --stop-on names.
import ./results { Place, Row }

// The rows of one reason, over the whole import.
pub data Rejections {
  reason: Text,
  first: Place,
  rows: Size = 0,
  only_school: Text?,  // None unless every one of the rows is this school's.
}

const too_many_rows = 10

pub type NamedReasons {
  pub readonly names: Set<Text>,
  by_reason: Map<Text, Rejections> = Map(),  // In the order of their first rows.
}

pub fn NamedReasons.new(names: [Text]) -> NamedReasons { NamedReasons { names: Set.of(names) } }

pub fn NamedReasons.add(edit self, row: Row) {
  reason = row.rejection else return
  if not @names.has(reason) { return }
  edit counted = @by_reason.get_or_insert_by(reason, () => {
    Rejections { reason, first: row.place, only_school: row.school }
  })

  counted.rows += 1
  if counted.only_school != row.school { counted.only_school = none }
}

// Of the reasons that have too many rows, and not just one school's, the one that came first.
pub fn NamedReasons.general_failure(self) -> Rejections? {
  for _, counted in @by_reason {
    if counted.rows >= too_many_rows and counted.only_school is none { return counted }
  }

  none
}

// The reasons that have too many rows, but just one school's. They never stop an import.
pub fn NamedReasons.in_single_schools(self) -> List<Rejections> {
  @by_reason.values()
    .filter(counted => counted.rows >= too_many_rows and counted.only_school is not none)
}
