// Plants faults and approvals in random cases that have every kind of cell, and has recount.tests
// check all that the program prints about them.
import random
import time
import server/scenarios { run_command }
import ../main
import ../test_helpers/analyst
import ../test_helpers/command { added_sections }
import ../test_helpers/model { Approval, Case, Difference, Trial, Unit, meets_all }
import ../test_helpers/office { Style }
import ../test_helpers/recount

table Trigger   | term: Str {
  word          | `kind is "farm"`
  other_words   | `kind is not "farm"`
  blank         | "kind is blank"
  whole_number  | "sites is 2"
  decimal       | "area is 1.5"
  large         | "area is at least 1.5"
  small         | "area is at most 0.25"
  no_date       | "filed is blank"
  month         | "filed is in February"
  weekend       | "filed is on Saturday to Sunday"
  late_in_month | "filed is on day 20 of the month or later"
  late          | "filed is on or after 2024-03-10"
}

table Effect   | group: Str {
  higher       | "fee is higher by 5"
  lower        | "fee is lower by 5"
  cents        | "tax is higher by 0.25"
  share_higher | "fee is higher by 2.5%"
  share_lower  | "fee is lower by 10%"
  scattered    | "tax is lower by 10 to under 100"
  later        | "due is later by 1 day"
  earlier      | "due is earlier by 100 to 999 days"
  status       | `status changes from "paid" to "due"`
  crashed      | `fee changes from "12000" to "n/a"`
  undated      | `due changes from "2024-02-09" to ""`
  garbled      | "tax has assorted changes of text"
  dropped      | "tax becomes blank"
  added        | "tax is no longer blank"
  old_lost     | "no result from the old system"
  new_lost     | "no result from the new system"
  both_lost    | "no result from either system"
}

// With no triggers, a fault strikes every case. One that's patchy misses a tenth of its cases.
data Fault { triggers: Triggers, effect: Effect, is_patchy: Bool = false }
type Triggers = List<Trigger> where it.size <= 2

// An approval is made from one of the run's differences, so that it hits or only just misses.
data SignOff { aim: Aim, nth: u8, reason: Reason, when: Triggers = [], unit: Unit = :money }
type Aim = every_case | its_case | next_case | opposite | other_field
type Reason = rate | rounding

type Faults = List<Fault> where it.size <= 4
type SignOffs = List<SignOff> where it.size <= 5
type FileSizes = List<FileSize> where it.size <= 3
type FileSize = Int where 0 <= it <= 2
type ByInputs = List<Input> where it.size <= 3
type Input = Int where 0 <= it <= 3
type Few = Int where 1 <= it <= 4

table CaseCount | size: Int {
  many          | 120
  some_dozens   | 40
  few           | 6
  one           | 1
}

table Share | percent: Int {
  half      | 50
  tiny      | 1
  most      | 90
  whole     | 100
}

fn one_of(edit rng: random.Rng, choices: Str) -> Text {
  cells = choices.split(',').list()
  cells[rng.below(cells.size)]
}

fn random_case(edit rng: random.Rng) -> Case {
  date = "2024-0{1 + rng.below(4)}-{(1 + rng.below(29)).zero_pad(2)}"
  inputs: List<Text> = [
    one_of(edit rng, "shop,farm,mill,"),
    one_of(edit rng, "1,2,2.0,3,4"),
    one_of(edit rng, ",n/a,-0.5,0.25,0.75,1.5,1.50,12.75,1200"),
    if rng.below(8) == 0 { "" } else { date },
  ]
  answer: List<Text> = [
    one_of(edit rng, "40,100.40,252.00,-80,12000"),
    one_of(edit rng, "0,7,7.50"),
    "paid",
    date,
  ]
  Case { inputs, before: answer, after: answer }
}

// Leaves a cell that another fault has made into text.
fn change(edit cell: Text, to: fn(Int) -> Int) {
  if analyst.number(cell) is some(amount) { cell = analyst.plain(to(amount)) }
}

fn postpone(edit cell: Text, days: Int) {
  if cell.is_empty() { return }
  cell = "{time.Date.parse(cell)?.plus_days(days) else panic("it's a date near 2024")}"
}

fn Effect.strike(self, edit case: Case, edit rng: random.Rng) {
  if self is :old_lost | :both_lost { case.before = none }
  if self is :new_lost | :both_lost { case.after = none }
  if edit case.before is some(before) {
    if self is :crashed { before[0] = "12000" }
    if self is :undated { before[3] = "2024-02-09" }
    if self is :dropped { before[1] = "{rng.below(1000)}" }
    if self is :added { before[1] = "" }
  }

  edit after = case.after else return
  match self {
    :higher => change(edit after[0], fee => fee + 5000)
    :lower => change(edit after[0], fee => fee - 5000)
    :cents => change(edit after[1], tax => tax + 250)
    :share_higher => change(edit after[0], fee => fee + fee.abs() / 40)
    :share_lower => change(edit after[0], fee => fee - fee.abs() / 10)
    :scattered => change(edit after[1], tax => tax - 10_000 - rng.below(90_000))
    :later => postpone(edit after[3], 1)
    :earlier => postpone(edit after[3], -100 - rng.below(900))
    :status => after[2] = "due"
    :crashed => after[0] = "n/a"
    :undated => after[3] = ""
    :garbled => after[1] = if rng.below(20) == 0 { "" } else { "E{rng.below(1000)}" }
    :dropped => after[1] = ""
    :added => after[1] = "{rng.below(1000)}"
    :old_lost | :new_lost | :both_lost => {}
  }
}

// Returns the percentage or the rate that gives the difference, or very nearly, if there is one.
fn in_units(difference: Difference, unit: Unit, case: Case) -> Int {
  amount = difference.amount else panic("it has one")
  (scale, base) = match unit {
    :money => return amount
    :percent => (100_000, analyst.number(difference.was)?.abs())
    :per_sites => (1000, analyst.number(case.inputs[1]))
    :per_area => (1000, analyst.number(case.inputs[2]))
  }

  if base is some(number) and number != 0 { amount * scale / number } else { amount }
}

fn planted(seed: Int, count: Int, faults: [Fault], sign_offs: [SignOff]) -> Trial {
  var rng = random.new(seed), run = Trial { cases: [], approvals: [] }
  for _ in 0..count {
    var case = random_case(edit rng)
    for fault in faults {
      is_missed = fault.is_patchy and rng.below(10) == 0
      terms: List<Text> = fault.triggers.map(trigger => copy trigger.term)
      if meets_all(case.inputs, terms) and not is_missed {
        fault.effect.strike(edit case, edit rng)
      }
    }

    run.cases.push(case)
  }

  differences = List
    .filled_by(count, id => run.differences(id))
    .join([])
    .filter(each => each.amount is not none)
  if differences.is_empty() { return run }
  for sign_off in sign_offs {
    aimed_at = differences[Int(sign_off.nth) % differences.size]
    amount = in_units(aimed_at, sign_off.unit, run.cases[aimed_at.id])
    var approval = Approval {
      field: aimed_at.field,
      amount,
      unit: sign_off.unit,
      case: none,
      when: sign_off.when.map(trigger => copy trigger.term),
      reason: sign_off.reason.name,
    }

    match sign_off.aim {
      :every_case => {}
      :its_case => approval.case = aimed_at.id
      :next_case => approval.case = aimed_at.id + 1
      :opposite => approval.amount = -amount
      :other_field => approval.field = if aimed_at.field == "fee" { "tax" } else { "fee" }
    }

    run.approvals.push(approval)
  }

  run
}

test "all that's printed about planted faults matches the model" (
  seed: u16,
  count: CaseCount,
  faults: Faults,
  sign_offs: SignOffs,
  file_sizes: FileSizes,
  style: Style,
  max_terms: Few,
  min_cases: Few,
  share: Share,
  samples: Few,
  by_inputs: ByInputs,
) with scenarios {
  set_time_limit(120s)
  run = Trial {
    ..planted(seed, count.size, faults, sign_offs),
    file_sizes: file_sizes.map(size => Size(size)),
    style,
    max_terms,
    min_cases,
    min_share: share.percent,
    samples: samples - 1,
    by_inputs: by_inputs.map(input => Size(input)),
  }

  scenarios.run(main.main, autostart: false, () => { _ = recount.check(run) })
}

// Returns the report without its samples and unexplained rows, which show cells as they're written.
fn findings_of(run: Trial) -> Text {
  run.write_files()
  run_command(Trial { ..run, samples: 0 }.arguments()).stdout.cut_text("UNEXPLAINED").0
}

test "rewriting the files in a named form changes no count, group, condition or total" (
  seed: u16,
  count: CaseCount,
  faults: Faults,
  sign_offs: SignOffs,
  style: Style,
) with scenarios {
  set_time_limit(120s)
  run = planted(seed, count.size, faults, sign_offs)
  scenarios.run(main.main, autostart: false, () => {
    expect findings_of(Trial { ..run, style }) == findings_of(run)
  })
}

test "--by changes nothing else in the report, nor the exit code" (
  seed: u16,
  count: CaseCount,
  faults: Faults,
  sign_offs: SignOffs,
  input: Input,
) with scenarios {
  set_time_limit(120s)
  run = planted(seed, count.size, faults, sign_offs)
  scenarios.run(main.main, autostart: false, () => {
    run.write_files()
    expect added_sections("--by {model.inputs[input]}", run.arguments()).size == 1
  })
}

fn plain_or_exported() -> Style {
  each(Style {}, Style { has_commas: true, sign: :pound, dates: :dmy })
}

// The rest make sure that the recount really meets each kind of thing that it's meant to check.
test "each kind of condition is found and recounted" with scenarios {
  trigger = each(Trigger.all)
  var run = planted(1, 200, [Fault { triggers: [trigger], effect: :higher }], [])
  run.style = plain_or_exported()
  scenarios.run(main.main, autostart: false, () => {
    expect recount.check(run) == ["fee is higher by 5 when {trigger.term}"]
  })
}

test "each kind of group is found and recounted" with scenarios {
  effect = each(Effect.all)
  var run = planted(1, 120, [Fault { triggers: [:word], effect }], [])
  run.style = plain_or_exported()
  scenarios.run(main.main, autostart: false, () => {
    expect recount.check(run) == ["{effect.group} when kind is \"farm\""]
  })
}

test "each kind of input is broken down and recounted, with errors both ways" with scenarios {
  faults: List<Fault> = [
    Fault { triggers: [:word], effect: :higher },
    Fault { triggers: [:whole_number], effect: :share_lower },
    Fault { triggers: [:large], effect: :cents },
    Fault { triggers: [:month], effect: :later },
    Fault { triggers: [:weekend], effect: :new_lost },
  ]
  var run = planted(1, 120, faults, [SignOff { aim: :its_case, nth: 0, reason: :rate }])
  run.style = plain_or_exported()
  run.by_inputs = [3, 2, 1, 0]
  scenarios.run(main.main, autostart: false, () => {
    _ = recount.check(run)
    expect run_command(run.arguments()).stdout.contains(" and -")
  })
}

test "each kind of approval is recounted, alone and beside another" with scenarios {
  faults: List<Fault> = [
    Fault { triggers: [:word], effect: :higher },
    Fault { triggers: [:blank], effect: :lower },
    Fault { triggers: [:whole_number], effect: :cents },
  ]
  sign_offs = [
    SignOff { aim: each(Aim.all), nth: 0, reason: :rate },
    SignOff { aim: each(Aim.every_case, :its_case), nth: 0, reason: each(Reason.all) },
  ]
  var run = planted(1, 40, faults, sign_offs[..each(1, 2)])
  if each(false, true) { run.file_sizes = [1] }
  scenarios.run(main.main, autostart: false, () => { expect recount.check(run).size >= 2 })
}

test "each kind of condition approves just the cases that meet it" with scenarios {
  trigger = each(Trigger.all)
  sign_off = SignOff { aim: :every_case, nth: 0, reason: :rate, when: [trigger] }
  var run = planted(1, 60, [Fault { triggers: [], effect: :higher, is_patchy: true }], [sign_off])
  run.style = plain_or_exported()
  verdicts = List.filled_by(run.cases.size, id => run.verdict(id))
  expect verdicts.has(:approved) and verdicts.has(:disagrees)
  scenarios.run(main.main, autostart: false, () => { _ = recount.check(run) })
}

test "approvals that compete for one change are credited as the model says" (
  seed: u16,
  sign_offs: SignOffs,
) with scenarios {
  set_time_limit(120s)
  run = planted(seed, 6, [Fault { triggers: [], effect: :higher, is_patchy: true }], sign_offs)
  scenarios.run(main.main, autostart: false, () => { _ = recount.check(run) })
}

test "a case that differs as approved stands in only when none agrees" with scenarios {
  faults: List<Fault> = [
    Fault { triggers: [], effect: :cents },
    Fault { triggers: [:word], effect: :status },
  ]
  run = planted(1, 40, faults, [SignOff { aim: :every_case, nth: 0, reason: :rate }])
  scenarios.run(main.main, autostart: false, () => {
    expect recount.check(run) == [`status changes from "paid" to "due" when kind is "farm"`]
  })
}

test "cases that lack a result don't hide a pattern in the rest" with scenarios {
  faults: List<Fault> = [
    Fault { triggers: [], effect: :higher },
    Fault { triggers: [:word], effect: :new_lost },
  ]
  run = planted(1, 40, faults, [])
  scenarios.run(main.main, autostart: false, () => {
    expect recount.check(run) == [
      "fee is higher by 5 whatever the inputs",
      `no result from the new system when kind is "farm"`,
    ]
  })
}
