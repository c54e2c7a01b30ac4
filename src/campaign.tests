test "stars are for solving, for meeting par and for the fewest moves" {
  var campaign = Campaign()
  expect [1, 2, 50].map(moves => campaign.stars_for(moves)) == [3, 1, 1]
  campaign.change_level(6)
  expect [2, 3, 4].map(moves => campaign.stars_for(moves)) == [3, 2, 1]
}

test "a worse attempt takes no stars away, and other levels get none" {
  var campaign = Campaign()
  campaign.change_level(1)
  campaign.record_solution(2)
  campaign.deal_again()
  campaign.record_solution(9)
  expect campaign.stars[1] == 3 and campaign.stars.sum() == 3
}
