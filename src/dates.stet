// Finds the cases that share a date, for the report's caution.
import ./ranks { Case }

// The odds suppose that cases are independent, which those of one date seldom are.
pub fn count_sharing_a_date(cases: [ranks.Case]) -> Int {
  claim result == cases.count(case => {
    case.date is not none and cases.count(other => other.date == case.date) >= 2
  })

  // No two cases of one date go unmarked, and nothing else is marked.
  claim (result > 0) == any later in 0..cases.size {
    cases[later].date is not none
      and any earlier in 0..later { cases[earlier].date == cases[later].date }
  }

  var counts = Map<Text, Int>()
  for at, case in cases {
    invariant every date: Text {
      (counts.get(date) else 0) == cases[..at].count(other => other.date == date)
    }

    if case.date is some(date) { counts.increment(date) }
  }

  cases.count(case => case.date is some(date) and counts[date] >= 2)
}
