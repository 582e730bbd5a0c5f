import ./monitor {
  Monitor, Order, Run, SchoolNumber, feed, import_file, monitor_after, school_names, single_rows,
}
import ./recent { WindowSize }
import ./samples { limits_after }
import ./stretches { stretches_after }

test "the latest stretch is blamed if it's clearly trouble, and otherwise the worst" {
  (length, start) = each((12, 331), (11, 1))
  found = stretches_after(400, [(30, "bad_date"), (300, ""), (length, "bad_date")])
  expect to_blame(found.in_window(:any_reason)).start.line == start
}

test "a stretch that the window has passed isn't blamed, whichever ended first" {
  found =
    stretches_after(100, [(30, "bad_date"), (170, ""), (1, "no_email"), (49, ""), (11, "bad_date")])
  expect to_blame(found.in_window(:reason("bad_date"))).start.line == 251
}

// Imports runs of rows with no ordinary mistakes and no history. A run's rows are dealt in turn to
// its schools, and a school's are bad if it's written in capitals.
pub fn where_it_began(runs: [(Int, Str)], min_rows: WindowSize = 500) -> Int? {
  var monitor = Monitor.new(limits_after([]), min_rows)
  for (length, names) in runs {
    for turn in 0..length {
      name = names.words().list()[turn % names.words().count()]
      reason = if name == name.lower_ascii() { "" } else { "bad_date" }
      feed(edit monitor, name.lower_ascii(), reason)
    }
  }

  monitor.general_failure?.began.line
}

test "in a mixed file, the trouble begins at its first row, whichever school that's from" {
  good_rows = each(0, 7, 3000)
  expect where_it_began([(good_rows, "a b c"), (2000, each("A B C", "C A B", "A A A B"))])
    == good_rows + 1
}

test "in a sorted file, the trouble begins partway through the first school that it reached" {
  bad_rows = each(1, 30, 100, 600, 9000)
  expect where_it_began([
    (600, "a"),
    (400, "b"),
    (bad_rows, "B"),
    (each(40, 3000), "C"),
    (600, "D"),
    (600, "E"),
  ]) == 1001
  expect where_it_began([(bad_rows, "A"), (600, "B"), (600, "C")]) == 1
}

test "one school's earlier trouble isn't taken for the beginning" {
  expect where_it_began([(3000, "A b c"), (900, "A B C")], min_rows: each(4, 500)) == 3001
  gap = each(250, 450, 600, 3000)
  expect where_it_began([(600, "b"), (3000, "A"), (gap, "c"), (900, "C D E")]) == 3601 + gap
  expect where_it_began([(3000, "A"), (600, "b"), (3000, "A"), (600, "C")]) == 3601
  expect where_it_began([(3000, "A"), (20, "b"), (3000, "A"), (600, "C")]) == 3021
}

test "it takes 20 rows from other schools to tell one school's earlier trouble apart" {
  (min_rows, gap, began) = each((500, 19, 601), (500, 20, 1021), (30, 14, 601), (30, 15, 1016))
  expect where_it_began([(600, "a"), (400, "B"), (gap, "c"), (81, "C")], min_rows) == began
}

test "20 rows tell earlier trouble apart even once they're forgotten, whichever school comes last" {
  (gap, began) = each((19, 1), (20, 421), (190, 591))
  expect where_it_began([(400, "A"), (gap, "b"), (3500, "B"), (200, each("A", "C"))]) == began
}

test "good rows don't set apart earlier trouble that several schools had" {
  expect where_it_began([(30, "A"), (30, "B"), (100, "c"), (3000, "C"), (500, "D")]) == 1
}

test "two schools' troubles that are a general failure by themselves date from the second" {
  runs = [(100, "A"), (25, "c"), (100, "B"), (50, "c"), (1, "C"), (500, "d e f g h i")]
  expect where_it_began(runs) == 126
}

test "a school's own good rows set its trouble apart from the next school's, if they fill a window" {
  (gap, began) = each((80, 1), (100, 501))
  expect where_it_began([(400, "A"), (gap, "a"), (300, "B"), (100, "C")], min_rows: 100) == began
}

test "no single school's earlier trouble is the beginning, even after another's" {
  runs = [(600, "a b c d"), (100, "A b c d"), (600, "a B c d"), (100, "A B C D")]
  expect where_it_began(runs) == 1301
}

test "a shift is dated from its own first row, after two schools' troubles in turn" {
  expect where_it_began([(600, "A"), (50, "b"), (100, "a B c d"), (400, "E F G H")]) == 751
}

test "if one school's trouble ends as another's begins, the failure dates from the second" {
  expect where_it_began([(600, "a B c d"), (250, "a b c D")]) == 604
}

test "after one school's trouble, the others' worst stretch is the beginning, and not their last" {
  runs = [(100, "A"), (100, "b c d e"), (9, "B C D E"), (83, "c d e b"), (8, "B C D E")]
  expect where_it_began(runs, min_rows: 100) == 201
}

test "a mistake just before one school's trouble isn't one of the 20 rows that tell it apart" {
  (gap, began) = each((19, 601), (20, 1022))
  expect where_it_began([(600, "a"), (1, "A"), (400, "B"), (gap, "c"), (181, "C")]) == began
}

test "the beginning is found if the trouble is over before there are enough rows to judge it" {
  expect where_it_began([(300, "a b c"), (100, "A B C"), (600, "a b c")]) == 301
}

test "an ordinary mistake long before the trouble isn't its beginning" {
  expect where_it_began([(600, "a"), (1, "A"), (2000, "b"), (3000, "B"), (600, "C")]) == 2602
}

test "the beginning is found in a file that's nearly all from one school" {
  expect where_it_began([(25_000, "a ".repeat(49) + "b"), (4000, "A ".repeat(49) + "B")]) == 25_001
}

test "the beginning is found if the next school's first row happens to be accepted" {
  expect where_it_began([(600, "a"), (3000, "B b"), (600, "c C")]) == 601
}

test "among ordinary mistakes, the beginning is found to within a few rows" {
  first_bad = each(1, 2500, 7300)
  monitor = import_file(each(Order.all), each(0..5), (number, _) => number >= first_bad)
  expect monitor.general_failure is some(failure)
    and first_bad - 20 <= failure.began.line <= first_bad
}

type SmallWindow = Int where 1 <= it <= 30

test "any general failure begins at a rejected row, no later than it's found" (
  drawn: List<Run>,
  min_rows: SmallWindow,
) {
  runs = drawn.map(run => Run { ..run, reason: run.reason % 2 })
  failure = monitor_after(runs, min_rows).general_failure else return
  expect single_rows(runs)[failure.began.line - 1].reason != 0
  expect failure.began.line <= failure.found_at.line and failure.reasons == ["no_email"]
}

// A school's rows that come together. Some are several times as long as the window.
data Batch { school: SchoolNumber, length: BatchLength }
type BatchLength = Int where 1 <= it <= 400
type Batches = List<Batch> where 1 <= it.size <= 6
type RowNumber = Int where 1 <= it <= 2000
type Spacing = Int where 1 <= it <= 3

// The batches repeat for 3,000 rows. Then each school has a row in turn, so that a failure is
// found.
fn schools_in_file(batches: Batches) -> List<Text> {
  var schools = List<Text>()
  while schools.size < 3000 {
    for batch in batches { schools.grow_by(batch.length, school_names[batch.school]) }
  }

  schools + List.filled_by(200, n => school_names[n % 4])
}

test "however the schools are laid out, a shift is traced to its first row" (
  batches: Batches,
  first_bad: RowNumber,
  spacing: Spacing,
) {
  var monitor = Monitor.new(limits_after([]), 50), shifted_rows = Map<Text, Int>()
  for at, school in schools_in_file(batches) {
    number = at + 1
    var reason = ""
    if number >= first_bad {
      // The shift may spoil only every second or third row of each school.
      edit earlier = shifted_rows.get_or_insert(school, 0)
      if earlier % spacing == 0 { reason = "bad_date" }
      earlier += 1
    } else if number % 29 == 0 and number < first_bad - 10 {
      reason = "no_email"  // A mistake that's any closer could be taken for the beginning.
    }

    feed(edit monitor, school, reason)
  }

  expect monitor.general_failure?.began.line == first_bad
}

// One school loses `length` rows. After each, the other schools have `mixed_in` good ones.
data EarlierTrouble { length: TroubleLength, mixed_in: MixedIn }
type TroubleLength = Int where 12 <= it <= 300
type MixedIn = Int where 0 <= it <= 2
type Gap = Int where 20 <= it <= 250
type SmallMargin = Int where 1 <= it <= 10

test "however schools were in trouble before, 20 good rows from others set a shift apart" (
  troubles: List<EarlierTrouble>,
  gap: Gap,
  batches: Batches,
  spacing: Spacing,
  margin: SmallMargin,
) {
  set_time_limit(120s)
  var monitor = Monitor.new(Limits { ..limits_after([]), margin }, 50)

  // The last school in trouble is a, which the batches may have too. A window of good rows comes
  // before each, so that no two are a general failure.
  for at, trouble in reverse troubles.first_items(3) {
    feed(edit monitor, "d", count: 50)
    for _ in 0..trouble.length {
      feed(edit monitor, ["a", "x", "y"][at], "unknown_course")
      feed(edit monitor, "d", count: trouble.mixed_in)
    }
  }

  schools = schools_in_file(batches)
  var good_rows = 0, first_bad: Int? = none, shifted_rows = Map<Text, Int>()
  for school in schools + schools.last_items(200) + schools.last_items(200) {
    if good_rows < gap {
      if school != "a" { good_rows += 1 }
      feed(edit monitor, school)
    } else {
      first_bad = first_bad else (monitor.totals.all.rows + 1)
      edit earlier = shifted_rows.get_or_insert(school, 0)
      feed(edit monitor, school, if earlier % spacing == 0 { "bad_date" } else { "" })
      earlier += 1
    }
  }

  expect monitor.general_failure is some(failure)
    and failure.began.line == first_bad
    and failure.reasons == ["bad_date"]
}
