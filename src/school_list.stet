// The office's list of the real schools. Each line has a school's name and then its other
// spellings, with tabs between them.
import io
import ./results { Row }

data Listing { school: Text, line: Size }

// The keys are in lowercase.
pub type SchoolList { by_spelling: Map<Text, Listing> = Map() }

// With an empty list, every row would be unlisted.
pub data NoSchools { path: Text }

// `spelling` is on `line`, and matches one on `earlier_line`.
pub data Clash { spelling: Text, line: Size, earlier_line: Size }

pub fn read(path: Path) -> SchoolList {
  var list = SchoolList.new(), line_number = 0
  io.reader(path).each_line(line => {
    line_number += 1
    list.add(line.split('\t').filter_map(field => results.name(field.trim())), line_number)
  })

  if list.by_spelling.is_empty() { fail NoSchools { path: path.display() } }
  list
}

pub fn SchoolList.new() -> SchoolList {
  claim every name: Text { result.find(name) is none }

  SchoolList {}
}

spec fn matches(a: Text, b: Text) -> Bool { a.lower_ascii() == b.lower_ascii() }

// The first spelling is the school's name. A blank line has none.
pub fn SchoolList.add(edit self, spellings: [Text], line: Size) {
  // Only a match with an earlier line is refused, so a line never takes over another's spelling.
  claim fails == any spelling in spellings { (old self).find(spelling) is not none }
  claim if succeeds {
    every name: Text {
      if any spelling in spellings { matches(spelling, name) } {
        @find(name) == spellings[0]
      } else {
        @find(name) == (old self).find(name)
      }
    }
  }

  for spelling in spellings {
    if @by_spelling.get(spelling.lower_ascii()) is some(earlier) {
      fail Clash { spelling, line, earlier_line: earlier.line }
    }
  }

  for spelling in spellings {
    @by_spelling[spelling.lower_ascii()] = Listing { school: spellings[0], line }
  }
}

// The name of the school that has this spelling, if any does.
pub fn SchoolList.find(self, spelling: Str) -> Text? {
  @by_spelling.get(spelling.lower_ascii())?.school
}

// Puts the row under its school's name in the list. An unlisted row is left with no school, like a
// blank one, and the name that it had is returned. With no list, every name is a school's.
pub fn identify(list: SchoolList?, edit row: Row) -> Text? {
  claim row == identified(list, old row)
  claim result == if is_unlisted(list, old row.school) { old row.school } else { none }

  schools = try list
  spelling = try row.school.take()
  row.school = schools.find(spelling)
  if row.school is none { spelling } else { none }
}

// The school that a row with this name belongs to.
pub spec fn school_of(list: SchoolList?, name: Text?) -> Text? {
  if list is some(schools) and name is some(spelling) { schools.find(spelling) } else { name }
}

pub spec fn identified(list: SchoolList?, row: Row) -> Row {
  Row { ..row, school: school_of(list, row.school) }
}

pub spec fn is_unlisted(list: SchoolList?, name: Text?) -> Bool {
  name is not none and school_of(list, name) is none
}
