// Runs the whole program on batches of like cases, and has recount.tests check all that it prints.
import server/scenarios
import ../main
import ../test_helpers/model { Approval, Case, Trial }
import ../test_helpers/recount

type Kind = shop | farm | mill
type Sites = Int where 1 <= it <= 4
type Shift = Int where -2 <= it <= 2
type Copies = Int where 1 <= it <= 9

// Cases that are alike, with how far the new fee and tax are from the old. Copies make patterns.
data Batch { kind: Kind, sites: Sites, fee: Shift, tax: Shift, is_lost: Bool, copies: Copies }
type Batches = List<Batch> where 1 <= it.size <= 8

fn Batch.case(self) -> Case {
  after: List<Text> = ["{10 * @sites + @fee}", "{7 + @tax}.0", "paid", ""]
  Case {
    inputs: [@kind.name, "{@sites}", "", ""],
    before: ["{10 * @sites}", "7", "paid", ""],
    after: if @is_lost { none } else { after },
  }
}

// Returns how many patterns it checked. Only a fee that's 1 higher is approved.
fn check_run(batches: [Batch]) -> Int {
  cases = batches.flat_map(batch => List.filled(batch.copies, batch.case()))
  approval = Approval { field: "fee", amount: 1000, case: none, reason: "" }
  recount.check(Trial { cases, approvals: [approval], by_inputs: [0, 1] }).size
}

test "the report and the list match the model" (batches: Batches) with scenarios {
  scenarios.run(main.main, autostart: false, () => { _ = check_run(batches) })
}

test "the model's checks reach patterns that cover every kind of case" with scenarios {
  quiet = Batch { kind: :shop, sites: 1, fee: 0, tax: 0, is_lost: false, copies: 9 }
  farm = Batch { ..quiet, kind: :farm, fee: 2, tax: -2 }
  batches = [
    quiet,
    quiet,
    farm,
    farm,
    Batch { ..farm, fee: 0, tax: 0, copies: 1 },
    Batch { ..farm, fee: 1, tax: 0, copies: 1 },
    Batch { ..farm, fee: -2, copies: 1 },
    Batch { ..quiet, sites: 4, is_lost: true },
  ]
  scenarios.run(main.main, autostart: false, () => { expect check_run(batches) == 3 })
}
