import system { FakeDisk }

with Fs, Disk, FileInfo, FileControl = FakeDisk.new()

fn list_from(contents: [u8]) -> SchoolList {
  io.save("schools", contents)
  read("schools")
}

test "any spelling on a line finds that line's first name" {
  list = list_from("Ashby High\nDale College\tDale Coll.\tDale Sixth Form\n")
  expect list.find("Ashby High") == "Ashby High"
  expect list.find(each("Dale College", "DALE COLL.", "dale sixth form")) == "Dale College"
  expect list.find(each("Dale", "Dale Coll", "Dale  College", "Ashby High School")) is none
}

test "spaces, empty fields, blank lines, a byte-order mark and CRLF are ignored" {
  list = list_from("\u{feff}Ashby\t\t\r\n\r\n \t \n Brook \tbrook\r\n\t Cedar\t C A \r\nElm")
  expect list.by_spelling.keys() == ["ashby", "brook", "cedar", "c a", "elm"]
  expect list.find("BROOK") == "Brook" and list.find("c a") == "Cedar"
}

test "only the case of A to Z is ignored" {
  list = list_from("École\nécole\n[x]\n")
  expect list.find("ÉCOLE") == "École" and list.find("éCOLE") == "école"
  expect list.find("\{x}") is none
}

test "spellings that aren't UTF-8 match the same bytes in a result, and no others" {
  list = list_from(concat(["First\tA", [0xc8], "\nSecond\ta", [0xe8]]))
  expect results.name(concat(["a", [0xc8]])) is some(name) and list.find(name) == "First"
  expect results.name(concat(["a", [0xc9]])) is some(other) and list.find(other) is none
}

test "a spelling can't be on two lines, and blank lines count in their numbers" {
  (later_line, spelling) = each(("Dale", "Dale"), ("Elm\t DALE COLL. \tdale", "DALE COLL."))
  expect list_from("\nDale\tDale Coll.\n\nAshby\n{later_line}\n") fails Clash {
    spelling,
    line: 5,
    earlier_line: 2,
  }
}

test "a list has to have a school" {
  expect list_from(each("", "\u{feff}", "\u{feff}\r\n \t\n")) fails NoSchools { .. }
}
