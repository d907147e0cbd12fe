// Finds a fault in a table of codes, where some values of an input are wrong and the rest aren't.
// The more of them are wrong, the less any one stands out, so they're weighed together.
import ./candidates { Entry, total_of }
import ./evidence { Tally, gain }

// The score is the gain less the price of choosing the entries.
pub data Fault { wrong: List<Entry>, rest: Tally, score: F64 }

fn is_wrong(entry: Entry) -> Bool { entry.tally.targets > 0 and entry.tally.is_sharp() }

// Returns none if chance could sort the cases of `whole` as well, in one of so many inputs.
pub fn fault_in(entries: [Entry], whole: Tally, input_count: Size) -> Fault? {
  var wrong = entries.filter(is_wrong)
  together = total_of(wrong)
  price = evidence.price(input_count) + evidence.subset_price(wrong.size, entries.size)
  score = gain(together, whole) - price
  if score <= evidence.full_margin { return none }

  // Where the rest have errors too, chance may have struck every case of a sound entry.
  rest = whole.minus(together)
  entry_price = evidence.price(entries.size - wrong.size + 1)
  wrong.retain(entry => {
    wider = rest.plus(entry.tally)
    gain(entry.tally, wider) > entry_price + evidence.margin(entry.tally, wider)
  })

  Fault { wrong, rest, score }
}
