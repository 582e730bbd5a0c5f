test "an accepted row and a rejected one are read with their fields" {
  expect parse("ok\t7\tNorth High", 9)
    == Row { place: Place { line: 9, row_number: 7 }, school: "North High", rejection: none }
  expect parse("rejected\t8\t North High \tbad_date\t31/31/2009", 10)
    == Row { place: Place { line: 10, row_number: 8 }, school: "North High", rejection: "bad_date" }
}

test "a line that doesn't begin with a known status and a tab isn't a result" {
  expect parse(each("", "ok", "ok, starting", "okay\t1\tNorth", "1\tok\tNorth"), 1) is none
}

test "a result with damaged fields still counts" {
  expect parse(each("rejected\t", "rejected\tSmith\t \t"), 3)
    == Row { place: Place { line: 3, row_number: none }, school: none, rejection: no_reason }
}

test "names that aren't UTF-8 stay different" {
  expect parse(concat(["ok\t1\t", [0xc8]]), 1) != parse(concat(["ok\t1\t", [0xc9]]), 1)
}

test "whatever follows the status, the row counts with that status" (rest: List<u8>) {
  expect parse(concat(["ok\t", rest]), 1) is some(row) and not row.is_rejected()
  expect parse(concat(["rejected\t", rest]), 1) is some(other) and other.is_rejected()
}

test "a line has an unknown status if its second field is all digits, and it has a third" {
  expect has_unknown_status(
    each(
      "skipped\t7\tNorth",
      "ok \t 007 \t",
      "\t7\tNorth\tbad_date\tdetails",
      "failed\t{"9".repeat(30)}\tNorth",
    )
  )
}

test "a line with no plain row number or no third field has no unknown status" {
  number = each("", " ", "-7", "+7", "7.0", "1,000", "1 2", "50%", "\u{0667}")
  expect not has_unknown_status("progress\t{number}\t7")
  expect not has_unknown_status(each("", "7", "total\t7", "7\tNorth\t7", "skipped 7 North"))
}

test "another result inside a line needs its status, a tab, digits and a tab" {
  start = each("ok\t", "rejected\t7\tNor", "\u{feff}ok\t7\tNorth\tx\ty\t")
  expect has_another_result(start + each("ok\t8\t", "rejected\t008\tSouth\tx"))
  expect not has_another_result(
    start + each("8\tSouth", "ok\t8", "ok\t\tx", "ok\t 8\tx", "OK\t8\tx")
  )
}
