// Runs the real main on an exact fault inside an occasional one, in a plan that tries every
// combination. search.tests plants such faults in random filings.
import time
import server/scenarios
import ./test_helpers/command { exact_pattern, patterns, with_rows }
import ./test_helpers/fixtures { Row }

fn days_of_2026() -> List<time.Date> {
  new_year = time.Date { year: 2026, month: 1, day: 1 }
  List.filled_by(365, days => new_year.plus_days(days) else panic("it's in 2026"))
}

// February's renewals with two sites are wrong, and so is each `nth` case if it's a renewal.
fn with_renewals(regions: [Str], days: [time.Date], nth: Int, scene: fn()) {
  var rows = List<Row>()
  for kind in ["new", "renewal", "transfer"] {
    for sites in 1..=5 {
      for region in regions {
        for filed in days {
          is_struck = (sites == 2 and filed.month == 2) or (rows.size + 1) % nth == 0
          rise = if kind == "renewal" and is_struck { 25 } else { 0 }
          rows.push(Row.raised("{kind},{sites},{region},{filed}", rise))
        }
      }
    }
  }

  with_rows("type,sites,region,filed", "fee", rows, scene)
}

const february_renewals =
  `fee is higher by 25 when type is "renewal" and sites is 2 and filed is in February`

test "February's renewals are named, though one in nine of the others is wrong too" with scenarios {
  set_time_limit(120s)
  with_renewals(["north", "south", "east", "west"], days_of_2026(), 9, () => {
    expect patterns() == [exact_pattern(1, february_renewals, 112, ", totaling +2,800 (+25 each)")]
  })
}

test "they're named in a small plan, where one in three of the others is wrong" with scenarios {
  days = days_of_2026().filter(date => date.month <= 4 and date.day <= 20)
  with_renewals(["north"], days, 3, () => {
    expect patterns() == [exact_pattern(1, february_renewals, 20, ", totaling +500 (+25 each)")]
  })
}
