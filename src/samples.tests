import ./cells { Cell }
import ./conditions { Term }
import ./findings { Proposal }
import ./test_helpers/fixtures { Row, study_of_fees }

// Takes lines of id, kind, sites and the new fee. The old fee is 10, and 11 is approved. Returns
// the samples of "kind is x and sites is 2", each with its similar case.
fn picked(rows: Str, wanted: Size) -> List<Text> {
  cases = rows.words().map(row => {
    [id, kind, sites, fee] = row.split(',').list() else panic("a row has four cells")
    Row { id, inputs: "{kind},{sites}", was: "10", now: fee }
  })

  compared = study_of_fees("kind,sites", cases, "field,amount\nfee,1")
  mismatches = groups.classify(compared)
  terms: List<Term> = [
    Term { input: 0, test: :equals(Cell("x").value) },
    Term { input: 1, test: :equals(Cell("2").value) },
  ]
  proposal = Proposal { symptom: mismatches[0].symptom, condition: Condition { terms } }
  pattern = findings.assign(compared, mismatches, [proposal]).patterns[0]
  Sampler(compared).pick(pattern, wanted).map(sample => {
    similar = sample.similar.map(at => compared.cases[at].pair.id) else "-"
    "{compared.cases[sample.mismatch.case].pair.id}~{similar}"
  })
}

test "each sample's similar case breaks another term, and is the nearest that does" {
  rows = "a,x,2,15 b,x,2,15 far,x,9,10 near,x,3,10 both,y,3,10 kind,y,2,10"
  expect picked(rows, 3) == ["a~kind", "b~near"]
}

test "a case with the same inputs that agreed is the most similar" {
  expect picked("a,x,2,15 kind,y,2,10 twin,x,2,10", 1) == ["a~twin"]
}

test "a case that disagrees is never similar, and an approved one only if none agrees" {
  expect picked("a,x,2,15 wrong,x,2,5 approved,x,2,11 far,y,9,10", 1) == ["a~far"]
  expect picked("a,x,2,15 wrong,x,2,5 approved,y,9,11", 1) == ["a~approved"]
  expect picked("a,x,2,15 wrong,x,2,5", 1) == ["a~-"]
}

test "samples are spread through the pattern" {
  rows = "a,x,2,15 b,x,2,15 c,x,2,15 d,x,2,15"
  expect picked(rows, 2) == ["a~-", "c~-"]
  expect picked(rows, 0).is_empty()
}

type Sites = Int where 0 <= it <= 8
type Filings = List<(Bool, Sites)> where it.size <= 20

test "the similar case is the first of the nearest, among those that meet the other term" (
  drawn: Filings,
) {
  // The last two make the sites span 8, so another kind is as far away as 8 sites.
  filings: List<(Bool, Sites)> = drawn + [(false, 0), (false, 8)]
  var rows = "a,x,2,15 b,x,2,15", for_a = List<(Bool, Int, Int)>(), for_b = List<(Bool, Int, Int)>()
  for id, (is_x, sites) in filings {
    rows.add(" {id},{if is_x { "x" } else { "y" }},{sites},10")
    distance = 8 * Int(not is_x) + (sites - 2).abs()
    for_a.push((sites != 2, distance, id))
    for_b.push((not is_x, distance, id))
  }

  expect picked(rows, 2) == ["a~{for_a.sorted()[0].2}", "b~{for_b.sorted()[0].2}"]
}
