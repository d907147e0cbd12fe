import ./sheets

fn paired(cases: Str, before: Str, after: Str, chosen: Choices = Choices {}) -> Pairing {
  pair(sheets.read("cases", cases), sheets.read("old", before), sheets.read("new", after), chosen)
}

fn refusal(cases: Str, before: Str, after: Str, chosen: Choices = Choices {}) -> Text {
  _ = paired(cases, before, after, chosen) catch e { return e.message }
  "accepted"
}

test "rows are paired by id and columns by name, whatever their order" {
  pairing = paired("id,x\na,1\nb,2", "id,fee,tax\nb,3,4\na,5,6", "tax,id,fee\n7,a,8")
  expect pairing.inputs == ["x"] and pairing.fields == ["fee", "tax"]
  expect pairing.pairs == [
    Pair {
      id: "a",
      inputs: [Cell("1")],
      before: [Cell("5"), Cell("6")],
      after: [Cell("8"), Cell("7")],
    },
    Pair { id: "b", inputs: [Cell("2")], before: [Cell("3"), Cell("4")], after: none },
  ]
}

test "the key can be any column, and an ignored column is left out of every file" {
  chosen = Choices { key: "id", ignored: ["y", "ran"] }
  pairing = paired("x,y,id\n1,2,a", "id,fee,ran\na,1,x", "id,fee\na,1", chosen)
  expect pairing.inputs == ["x"] and pairing.fields == ["fee"]
}

test "a column of text is text in every file, and no other column is" {
  results = "id,fee,code\na,07,07"
  pairing = paired("id,code,x\na,07,07", results, results, Choices { text: ["code", "id"] })
  (code, number) = (Cell { text: "07", value: :text("07") }, Cell("07"))
  expect pairing.pairs
    == [Pair { id: "a", inputs: [code, number], before: [number, code], after: [number, code] }]
}

test "files that can't be paired beyond doubt are refused" {
  good = "id,fee\na,1"
  expect refusal("id\na\n a", good, good) == `cases: line 3: case "a" appears twice`
  expect refusal("id\na", good, "id,fee\na,1\na,2") == `new: line 3: case "a" appears twice`
  expect refusal("id\na", "id,fee\nb,1", good) == `old: line 2: "b" isn't one of the cases`
  expect refusal("id\na", "id,fee\n,1", good) == "old: line 2: the case has no id"
  expect refusal("id\na", "ref,fee\na,1", good) == `old: there's no column "id"`
}

test "a field that only one system gives is refused, and not skipped" {
  expect refusal("id\na", "id,fee\na,1", "id,fee,tax\na,1,2") == `old: there's no column "tax"`
  expect refusal("id\na", "id,fee,tax\na,1,2", "id,fee\na,1") == `new: there's no column "tax"`
}

test "a comparison of nothing is refused" {
  expect refusal("id", "id,fee", "id,fee") == "cases: there are no cases"
  expect refusal("", "id,fee", "id,fee") == "cases: the file is empty"
  expect refusal("id\na", "id\na", "id\na") == "old: there are no result fields to compare"
}

test "a mistyped --ignore is refused" {
  expect refusal("id\na", "id,fee\na,1", "id,fee\na,1", Choices { ignored: ["fees"] })
    == `--ignore: no file has a column "fees"`
}
