fn new_value(value: Worth, total: Worth, kept: Worth) -> Worth {
  Handover { from: 0, hopefuls: [], total, kept }.new_value(value)
}

test "a ballot's share of a surplus is rounded down, and only once" {
  expect new_value(one_vote, total: 3 * one_vote, kept: one_vote) == 66_666
  expect new_value(30_000, total: 3 * one_vote, kept: one_vote) == 20_000
  expect new_value(1, total: 3 * one_vote, kept: one_vote) == 0
}

test "a ballot keeps its value if its holder keeps nothing" {
  expect new_value(45_454, total: 182_222, kept: 0) == 45_454
  expect new_value(0, total: 0, kept: 0) == 0
}

test "a share is exact even if the product doesn't fit in 64 bits" {
  billion = 1_000_000_000 * one_vote
  expect new_value(one_vote, total: 4 * billion, kept: billion) == 75_000
  expect new_value(one_vote, total: 4 * billion, kept: billion + 1) == 74_999
}
