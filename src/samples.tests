import ./candidates { everyone }
import ./helpers { ledger_of }
import ./ties { TieRule }

// Every ballot ranks one candidate, so the totals never change.
fn sample_of(votes: [Size], withdrawn: [Candidate] = []) -> Count {
  var rankings = List<List<Candidate>>()
  for candidate, count in votes { rankings.grow_by(count, [candidate]) }
  rule = TieRule { method: :lot, lot: everyone(votes.size) }
  one_seat.count(ledger_of(rankings), votes.size, withdrawn, rule)
}

fn fates_for(votes: [Size], withdrawn: [Candidate] = []) -> List<Fate> {
  forecast(sample_of(votes, withdrawn)).fates[..votes.size]
}

test "clear gaps are all foreseen, however close the last two are" {
  expect fates_for([200, 500, 100, each(499, 500)])
    == [:foreseen(2), :finalist, :foreseen(1), :finalist]
}

test "the withdrawn leave first" {
  expect fates_for([200, 500, 100, 300], [1]) == [:finalist, :foreseen(0), :foreseen(1), :finalist]
  expect fates_for([1, 2], [0, 1]) == [:foreseen(0), :foreseen(0)]
}

test "a close call leaves only those candidates in doubt" {
  votes: [Size] = [10, 105, 100, 300, 500, 600]
  expect fates_for(votes)
    == [:foreseen(1), :in_doubt(2), :in_doubt(2), :foreseen(4), :finalist, :finalist]
  expect kept_by(forecast(sample_of(votes)), sample_of(votes)) == 205
}

test "a close call for a place in the last two leaves both in doubt" {
  expect fates_for([400, 410, 600]) == [:in_doubt(1), :in_doubt(1), :finalist]
}

test "nobody leaves after a clear majority, but anyone else may after a narrow one" {
  expect fates_for([100, 900, 300]) == [:finalist, :finalist, :finalist]
  expect fates_for([100, 401, 300]) == [:in_doubt(1), :finalist, :in_doubt(1)]
}

test "an empty sample foresees nothing" {
  expect fates_for([0, 0, 0]) == [:in_doubt(1), :in_doubt(1), :finalist]
}
