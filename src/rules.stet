// An agreed change: to which result, by how much, and under what condition.
import ./amounts { Amount }
import ./cells { Cell }
import ./conditions { Condition }
import ./differences { Difference }

pub data Rule { field: Text, amount: Amount, condition: Condition }

// A policy depends on the case. Any other rule is one amount, whatever the inputs.
pub fn Rule.is_policy(self) -> Bool { not @condition.terms.is_empty() }

// The difference is in this very field, of this very amount, in a case that meets the condition.
pub spec fn Rule.names(self, inputs: [Cell], difference: Difference) -> Bool {
  difference.field == @field and difference.change == :amount(@amount) and @condition.covers(inputs)
}

pub fn Rule.excuses(self, inputs: [Cell], difference: Difference) -> Bool {
  claim result == @names(inputs, difference)

  difference.field == @field and difference.change == :amount(@amount) and @condition.covers(inputs)
}
