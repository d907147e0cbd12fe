// These tests plant faults in random filings, and expect the search to name them.
import random
import time
import ./findings { Findings }
import ./limits { Percent }
import ./test_helpers/fixtures { Row, study_of_fees }

data Filing { kind: Text, filed: time.Date, sites: Int, region: Text, turnover: Int, luck: Int }

fn random_filing(edit rng: random.Rng) -> Filing {
  kinds: List<Text> = ["new", "renewal", "transfer"]
  regions: List<Text> = ["north", "south", "east", "west", ""]
  new_year = time.Date { year: 2026, month: 1, day: 1 }
  Filing {
    kind: kinds[rng.below(3)],
    filed: new_year.plus_days(rng.below(365)) else panic("it's in 2026"),
    sites: 1 + rng.below(4),
    region: regions[rng.below(5)],
    turnover: 1000 * rng.below(100),
    luck: rng.below(100),  // This one isn't an input, so a fault that depends on it looks random.
  }
}

// Returns each pattern's wording, and a last line if any mismatches are unexplained.
fn discovered(
  fault: fn(Filing) -> Int,
  count: Int = 2000,
  limits: Limits = Limits {},
  seed: Int = 1,
  prefix: Str = "",  // It goes before each turnover, to make a code of it.
) -> List<Text> {
  var rng = random.new(seed)
  rows = List.filled_by(count, _ => {
    filing = random_filing(edit rng)
    inputs = "{filing.kind},{filing.filed},{filing.sites},{filing.region},{prefix}{filing.turnover}"
    Row.raised(inputs, fault(filing))
  })

  patterns_in("kind,filed,sites,region,turnover", rows, limits)
}

fn searched(compared: Study, limits: Limits = Limits {}) -> Findings {
  mismatches = groups.classify(compared)
  findings.assign(compared, mismatches, propose(compared, mismatches, limits))
}

fn patterns_in(inputs: Str, rows: [Row], limits: Limits = Limits {}) -> List<Text> {
  compared = study_of_fees(inputs, rows)
  found = searched(compared, limits)
  var lines = found.patterns.map(pattern => {
    "{pattern.proposal.symptom.describe()} {pattern.proposal.condition.describe(compared.inputs)}"
  })

  if not found.unexplained.is_empty() { lines.push("some unexplained") }
  lines
}

fn Filing.is_february_renewal(self) -> Bool {
  @kind == "renewal" and @filed.month == 2 and @sites == 2
}

test "it finds renewals filed in February with two sites" {
  expect discovered(filing => 25 * Int(filing.is_february_renewal()))
    == [`fee is higher by 25 when kind is "renewal" and filed is in February and sites is 2`]
}

test "it finds that pattern among random errors of the same size, and leaves those unexplained" {
  expect discovered(filing => 25 * Int(filing.is_february_renewal() or filing.luck < 2)) == [
    `fee is higher by 25 when kind is "renewal" and filed is in February and sites is 2`,
    "some unexplained",
  ]
}

test "it finds that pattern beside a larger fault that's too patchy to state" {
  found = discovered(filing => {
    25 * Int(filing.is_february_renewal() or (filing.region == "north" and filing.luck < 40))
  })

  expect found == [
    `fee is higher by 25 when kind is "renewal" and filed is in February and sites is 2`,
    "some unexplained",
  ]
}

test "it makes no pattern of random errors" {
  percent = each(5, 30, 60, 85)
  expect discovered(filing => Int(filing.luck < percent)) == ["some unexplained"]
  for seed in 0..10 {
    expect discovered(filing => Int(filing.luck < percent), 200, seed: seed) == ["some unexplained"]
  }
}

test "it finds both ends of a range" {
  expect discovered(filing => Int(40_000 <= filing.turnover <= 60_000 and filing.kind == "new"))
    == [
      `fee is higher by 1 when kind is "new" and turnover is at least 40000 and turnover is at most 60000`,
    ]
}

test "it finds exclusions, blanks and weekends" {
  expect discovered(
    filing => -Int(filing.kind != "new" and filing.region == "" and filing.filed.weekday() >= 6)
  )
    == [
      `fee is lower by 1 when kind is not "new" and filed is on Saturday to Sunday and region is blank`,
    ]
}

test "two faults that share a term are two patterns" {
  found = discovered(
    filing => Int(filing.kind == "new" and (filing.sites <= 2 or filing.region == "east"))
  )
  expect found == [
    `fee is higher by 1 when kind is "new" and sites is at most 2`,
    `fee is higher by 1 when kind is "new" and region is "east"`,
  ]
}

test "opposite errors under one condition are two patterns" {
  found =
    discovered(filing => if filing.sites != 3 { 0 } else if filing.luck < 60 { 5 } else { -5 })
  expect found == ["fee is higher by 5 when sites is 3", "fee is lower by 5 when sites is 3"]
}

test "a fault that strikes only some of its cases is stated without padding, if the share allows" {
  expect discovered(filing => Int(filing.sites == 3 and filing.luck < 70))
    == ["fee is higher by 1 when sites is 3"]
  expect discovered(filing => Int(filing.sites == 3 and filing.luck < 70), limits: Limits {
    min_share: 90,
  }) == ["some unexplained"]
}

test "a fault in every case needs no terms" {
  expect discovered(_ => 1) == ["fee is higher by 1 whatever the inputs"]
  expect discovered(filing => if filing.luck < 20 { 7 } else { 1 })
    == ["fee is higher by 1 whatever the inputs", "some unexplained"]
}

test "twenty cases are enough for a plain fault" {
  expect discovered(filing => Int(filing.kind == "new"), 20)
    == [`fee is higher by 1 when kind is "new"`]
}

test "a pattern keeps to the limits on its terms and its cases" {
  limits = each(Limits { max_terms: 2 }, Limits { min_cases: 100 })
  expect discovered(filing => Int(filing.is_february_renewal()), limits: limits)
    == ["some unexplained"]
}

test "a pattern with no terms keeps to the least share too" {
  expect discovered(filing => Int(filing.luck >= 2), limits: Limits { min_share: 95 })
    == ["fee is higher by 1 whatever the inputs"]
  expect discovered(filing => Int(filing.luck >= 2), limits: Limits { min_share: 100 })
    == ["some unexplained"]
}

table Exact        | wording: Str {
  february_renewal | `kind is "renewal" and filed is in February and sites is 2`
  new_in_june      | `kind is "new" and filed is in June`
  weekend_transfer | `kind is "transfer" and filed is on Saturday to Sunday and sites is 4`
  one_turnover     | "turnover is 77000"
}

fn Exact.strikes(self, filing: Filing) -> Bool {
  match self {
    :february_renewal => filing.is_february_renewal()
    :new_in_june => filing.kind == "new" and filing.filed.month == 6
    :weekend_transfer =>
      filing.kind == "transfer" and filing.filed.weekday() >= 6 and filing.sites == 4
    :one_turnover => filing.turnover == 77_000
  }
}

fn is_patchy(filing: Filing, place: Size, percent: Int) -> Bool {
  places = [filing.region == "north", filing.region != "east", filing.sites == 1]
  places[place] and filing.luck < percent
}

// With far fewer cases, chance could explain the smallest of these faults.
test "an exact fault is found wherever a patchy one lies, and however patchy it is" {
  set_time_limit(120s)
  (exact, place, percent) = (each(Exact.all), each(0..3), each(20, 40))
  found =
    discovered(filing => Int(exact.strikes(filing) or is_patchy(filing, place, percent)), 6000)

  expect found == ["fee is higher by 1 when {exact.wording}", "some unexplained"]
}

// Each bit of `shared` gives the occasional fault one of the exact one's terms. At 60% it's common
// enough to be stated too.
test "an exact fault is named in full, whichever of its terms an occasional one shares" {
  set_time_limit(120s)
  (shared, percent, is_range) = (each(1..7), each(5, 10, 30, 60), each(false, true))
  found = discovered(filing => {
    last = if is_range { filing.turnover >= 70_000 } else { filing.sites == 2 }
    met = [filing.kind == "renewal", filing.filed.month == 2, last]
    is_near = [0, 1, 2].all(at => met[at] or (shared >> at) % 2 == 0)
    Int(met.all(each => each) or (is_near and filing.luck < percent))
  }, 20_000, seed: shared)

  last_term = if is_range { "turnover is at least 70000" } else { "sites is 2" }
  expect found.has(
    "fee is higher by 1 when kind is \"renewal\" and filed is in February and {last_term}"
  )
  if percent < 50 { expect found[1..] == ["some unexplained"] }
}

// In the last of these runs, chance makes one day of February look like a fault of its own.
test "an exact fault inside an occasional one is one pattern, however the cases fall" {
  set_time_limit(120s)
  (seed, percent) = (each(0..15), each(10, 30))
  found = discovered(filing => {
    Int(filing.is_february_renewal() or (filing.kind == "renewal" and filing.luck < percent))
  }, 20_000, seed: seed)

  expect found == ["fee is higher by 1 when {Exact.february_renewal.wording}", "some unexplained"]
}

// Makes 8 cases of every combination of the inputs, as a test plan would. Each input has as many
// values as `sizes` says. Returns how many mismatches the search leaves unexplained.
fn unexplained_in_plan(sizes: [Int], is_wrong: fn([Int]) -> Bool) -> Int {
  var plan: List<List<Int>> = List.filled(8, List<Int>())
  for size in sizes {
    plan = plan.flat_map(row => List.filled_by(size, value => row + [value]))
  }

  inputs = List.filled_by(sizes.size, at => "input{at}").join(",")
  rows = plan.map(row => Row.raised(row.map(value => "v{value}").join(","), Int(is_wrong(row))))
  searched(study_of_fees(inputs, rows)).unexplained.size
}

test "it finds a fault in two inputs, though neither says anything by itself" {
  expect unexplained_in_plan([2, 2, 2, 2], row => row[2] != row[3]) == 0
}

type ValueCount = Int where 2 <= it <= 3

// `wrong` says which pairs of their values the fault strikes.
test "any fault in two inputs of a test plan is explained in full" (
  sizes: [ValueCount; 4],
  first: u8,
  second: u8,
  wrong: [Bool; 9],
) {
  unexplained = unexplained_in_plan([sizes[0], sizes[1], sizes[2], sizes[3]], row => {
    wrong[3 * row[first % 4] + row[second % 4]]
  })

  expect unexplained == 0
}

test "a fault in whether two inputs match is explained, whichever inputs they are" {
  (size, first, second, is_same) = (each(2, 3), each(0..4), each(0..4), each(false, true))
  expect unexplained_in_plan([size; 4], row => (row[first] == row[second]) == is_same) == 0
}

test "an exact fault in a rare value is found beside a patchy one in a common value" {
  (seed, percent) = (each(1..4), each(30, 40))
  regions: List<Text> = ["north", "south", "east", "west"]
  var rng = random.new(seed)
  rows = List.filled_by(3000, at => {
    region: Text = if at < 20 { "isle" } else { regions[rng.below(4)] }
    Row.raised(region, Int(region == "isle" or (region == "north" and rng.below(100) < percent)))
  })

  expect patterns_in("region", rows)
    == [`fee is higher by 1 when region is "isle"`, "some unexplained"]
}

test "an exact fault is found at the top of a patchy one's range" {
  (mark, percent) = (each(90_000, 95_000), each(15, 30))
  found = discovered(filing => {
    Int(filing.turnover >= mark or (filing.turnover >= 30_000 and filing.luck < percent))
  })

  expect found == ["fee is higher by 1 when turnover is at least {mark}", "some unexplained"]
}

type CodeCount = Int where 6 <= it <= 60
type CasesEach = Int where 4 <= it <= 12

test "whichever codes are wrong, the patterns cover all of those and no others" (
  codes: CodeCount,
  fewest: CasesEach,
  percent: Percent,
  max_terms: ValueCount,
  is_numeric: Bool,
  seed: u16,
) {
  var rng = random.new(seed), rows = List<Row>()
  prefix = if is_numeric { "" } else { "P" }
  wrong = List.filled_by(codes, _ => rng.below(100) < percent)
  for code, is_wrong in wrong {
    rows.grow_by(fewest + rng.below(4), Row.raised("{prefix}{code}", Int(is_wrong)))
  }

  found = searched(study_of_fees("code", rows), Limits { max_terms })
  expect found.unexplained.size == 0
  expect found.patterns.sum(pattern => pattern.coverage.agreeing) == 0
  if not is_numeric and wrong.count(each => not each) <= max_terms {
    expect found.patterns.size == 1
  }
}

// The hundred turnovers serve as a table of codes, in which every other one is wrong.
fn Filing.has_wrong_code(self) -> Bool { @turnover % 2000 == 1000 }

fn wrong_codes(beside: Str) -> List<Text> {
  List.filled_by(50, at => "fee is higher by 1 when {beside}turnover is \"P{2000 * at + 1000}\"")
}

// The rarest code has five cases. With many more random errors, chance could explain those.
test "wrong codes are named among other inputs and random errors" {
  (seed, percent) = (each(0..3), each(1, 5))
  found = discovered(filing => {
    Int(filing.has_wrong_code() or filing.luck < percent)
  }, 1500, seed: seed, prefix: "P")

  expect found.sorted() == (wrong_codes("") + ["some unexplained"]).sorted()
}

test "codes that are only wrong for one kind of filing are named with it" {
  found = discovered(filing => { Int(filing.has_wrong_code() and filing.kind == "new") }, each(
    3000,
    9000,
  ), prefix: "P")

  expect found.sorted() == wrong_codes(`kind is "new" and `).sorted()
}

test "a gap in a range makes two patterns, and not one for each value" {
  expect discovered(filing => Int(filing.turnover < 40_000 or filing.turnover > 43_000)) == [
    "fee is higher by 1 when turnover is at least 44000",
    "fee is higher by 1 when turnover is at most 39000",
  ]
}

test "a code isn't named because chance made all of its cases wrong" {
  (codes, cases_each, percent) = (each(20, 500), each(3, 5, 15), each(10, 50, 80))
  var rng = random.new(1)
  rows = List.filled_by(codes * cases_each, at => {
    Row.raised("P{at % codes}", Int(rng.below(100) < percent))
  })

  expect patterns_in("code", rows) == ["some unexplained"]
}

test "a wrong range stays one pattern, though a commoner value is wrong too" {
  rows = List.filled_by(6000, at => {
    area = max(at / 40 - 50, 0)
    Row.raised("{area}", Int(area == 0 or area >= 70))
  })

  expect patterns_in("area", rows)
    == ["fee is higher by 1 when area is 0", "fee is higher by 1 when area is at least 70"]
}
