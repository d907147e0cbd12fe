import ./test_helpers/fixtures { study_of }

table Sample | text: Str {
  blank      | ""
  word       | "n/a"
  negative   | "-1"
  two        | "2"
  two_again  | "2.0"
  ten        | "10"
  leap_day   | "2024-02-29"
  january    | "2026-01-31"
  february   | "2026-02-01"
}

fn study_with(first: Sample, rest: [Sample]) -> Study {
  var cases = "id,x\nfirst,{first.text}\n"
  for id, sample in rest { cases.add("{id},{sample.text}\n") }
  study_of(cases, "id,fee", "id,fee")
}

test "a feature passes just the cases that its term holds for" (first: Sample, rest: List<Sample>) {
  compared = study_with(first, rest)
  for feature in of(compared) {
    for relation in feature.relations() {
      for level in 0..feature.level_count() {
        term = feature.term(relation, level)
        for at, case in compared.cases {
          expect feature.passes(at, relation, level) == term.holds(case.pair.inputs)
        }
      }
    }
  }
}

test "a field has a feature for each way in which its values vary" {
  expect of(study_with(:two, [:two_again])).size == 0
  expect of(study_with(:two, [:word])).size == 1
  expect of(study_with(:two, [:word, :ten])).size == 2
  expect of(study_with(:january, [:february])).size == 5
}
