// The names in an import that aren't on the list of schools.
import ./results { Place, Row }

// The rows that came under one name.
pub data Counts { first: Place, accepted: Size = 0, rejected: Size = 0 }

// A mistyped school that was rejected is an ordinary mistake, until it has this many rows.
const rows_for_doubt = 10

fn Counts.is_in_doubt(self) -> Bool { @accepted > 0 or @rejected >= rows_for_doubt }

pub fn combined(names: [Counts]) -> Counts {
  earliest = names.min_by(counts => counts.first.line) else panic("there's a name to combine")
  Counts {
    first: earliest.first,
    accepted: names.sum(counts => counts.accepted),
    rejected: names.sum(counts => counts.rejected),
  }
}

pub type Unlisted {
  pub readonly rows: Size = 0,
  pub readonly rejected: Size = 0,
  pub readonly by_name: Map<Text, Counts> = Map(),
  pub readonly first_in_doubt: Text? = none,
}
  claim @rejected <= @rows
  claim (@first_in_doubt is none)
    == every name: Text { @accepted_as(name) == 0 and @rejected_as(name) < 10 }

pub spec fn Unlisted.accepted_as(self, name: Text) -> Int { @by_name.get(name)?.accepted else 0 }

pub spec fn Unlisted.rejected_as(self, name: Text) -> Int { @by_name.get(name)?.rejected else 0 }

// This is `before` with the row added, under its own name and no other.
pub spec fn Unlisted.follows(self, before: Unlisted, name: Text, row: Row) -> Bool {
  rejections = if row.is_rejected() { 1 } else { 0 }
  @rows == before.rows + 1 and @rejected == before.rejected + rejections and every other: Text {
    @accepted_as(other)
        == before.accepted_as(other) + (if other == name { 1 - rejections } else { 0 })
      and @rejected_as(other)
        == before.rejected_as(other) + (if other == name { rejections } else { 0 })
  }
}

pub fn Unlisted.new() -> Unlisted { Unlisted {} }

pub fn Unlisted.add(edit self, name: Str, row: Row) {
  claim @follows(old self, name, row)

  edit counts = @by_name.get_or_insert(name, Counts { first: row.place })
  @rows += 1
  if row.is_rejected() {
    @rejected += 1
    counts.rejected += 1
  } else {
    counts.accepted += 1
  }

  if @first_in_doubt is none and counts.is_in_doubt() { @first_in_doubt = name }
}
