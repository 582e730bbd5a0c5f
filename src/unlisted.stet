// The names in an import that aren't on the list of schools.
import ./results { Place, Row }

// The rows that came under one name.
pub data Counts { first: Place, accepted: Size = 0, rejected: Size = 0 }

// A mistyped school that was rejected is an ordinary mistake, until it has this many rows.
const rows_for_doubt = 10

fn Counts.is_in_doubt(self) -> Bool { @accepted > 0 or @rejected >= rows_for_doubt }

pub fn combined(names: [Counts]) -> Counts {
  earliest = names.min_by(counts => counts.first.line) else panic("there's a name to combine")
  Counts {
    first: earliest.first,
    accepted: names.sum(counts => counts.accepted),
    rejected: names.sum(counts => counts.rejected),
  }
}

pub type Unlisted {
  pub readonly rows: Size = 0,
  pub readonly rejected: Size = 0,
  pub readonly by_name: Map<Text, Counts> = Map(),
  pub readonly first_in_doubt: Text? = none,
}

pub fn Unlisted.new() -> Unlisted { Unlisted {} }

pub fn Unlisted.add(edit self, name: Str, row: Row) {
  edit counts = @by_name.get_or_insert(name, Counts { first: row.place })
  @rows += 1
  if row.is_rejected() {
    @rejected += 1
    counts.rejected += 1
  } else {
    counts.accepted += 1
  }

  if @first_in_doubt is none and counts.is_in_doubt() { @first_in_doubt = name }
}
