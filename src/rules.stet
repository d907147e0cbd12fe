// An agreed change: to which result, by how much, and under what condition.
import ./adjustments { Adjustment }
import ./cells { Cell }
import ./choices { Choices }
import ./clauses
import ./conditions { Condition }
import ./differences { Difference }
import ./pairing { Pair }

pub data Rule { field: Text, amount: Adjustment, condition: Condition }

// Takes the cells of an approval's row. `inputs` has the names of the input fields.
pub fn read(field: Str, amount: Str, condition: Str, inputs: [Text], chosen: Choices) -> Rule {
  Rule {
    field,
    amount: adjustments.read(amount, inputs, chosen),
    condition: clauses.read(condition, inputs, chosen),
  }
}

// A policy depends on the case. Any other rule is one amount, whatever the inputs.
pub fn Rule.is_policy(self) -> Bool { @amount is not :fixed(_) or not @condition.terms.is_empty() }

// The difference is in this very field, of this very amount, in a case that meets the condition.
pub spec fn Rule.names(self, inputs: [Cell], difference: Difference) -> Bool {
  difference.field == @field
    and difference.change is :amount(change)
    and @amount.means(change, inputs, difference.before.value)
    and @condition.is_met(inputs)
}

pub fn Rule.excuses(self, inputs: [Cell], difference: Difference) -> Bool {
  claim result == @names(inputs, difference)

  difference.field == @field
    and difference.change is :amount(change)
    and @amount.comes_to(change, inputs, difference.before.value)
    and @condition.covers(inputs)
}

// The rule asks for a change in this case, yet both systems gave the same number. `field` is the
// position of the rule's own.
pub fn Rule.is_forgotten(self, pair: Pair, field: Size) -> Bool {
  pair.before is some(before)
    and pair.after is some(after)
    and before[field].value is :number(_)
    and before[field].value == after[field].value
    and @condition.covers(pair.inputs)
    and @amount.asks_for_change(pair.inputs, before[field].value)
}
