import ./helpers { SmallLevel, letters, pars, with_mirror_image }

fn Campaign.change_level(edit self, by: Int) {
  self = Campaign(Progress { ..@progress([]), level_index: @level_index + by })
}

test "stars are for solving, for meeting par and for the fewest moves" {
  var campaign = Campaign(Progress())
  expect [1, 2, 50].map(moves => campaign.stars_for(moves)) == [3, 1, 1]
  campaign.change_level(6)
  expect [2, 3, 4].map(moves => campaign.stars_for(moves)) == [3, 2, 1]
}

test "a worse attempt takes no stars away, and other levels get none" {
  var campaign = Campaign(Progress())
  campaign.change_level(1)
  campaign.record_solution(2)
  _ = campaign.deal_again([])
  campaign.record_solution(9)
  expect campaign.stars[1] == 3 and campaign.stars.sum() == 3
}

fn first_deal(level_number: Int) -> Text {
  var campaign = Campaign(Progress())
  campaign.change_level(level_number - 1)
  letters(campaign.current.puzzle().start())
}

test first_deal {
  1  => "ABCACABC"
  2  => "ACBCABABA"
  3  => "ABCBACBACB"
  4  => "ACABCBACAC"
  5  => "ABABCABCACBCA"
  6  => "ACABABCACABCB"
  7  => "ABCBCBCBABACBC"
  8  => "ACACACABCBABACB"
  9  => "ACBCABCBABCBABCA"
  10 => "ACBCBCBACBCBCACBA"
  11 => "ABACBACBACBCBCACBAC"
  12 => "ABCBCBCBCBCACBCBACA"
}

test "on every level, no deal is one of the four before it, or the mirror image of one" {
  set_time_limit(120s)
  var campaign = Campaign(Progress()), starts = List<Text>()
  campaign.change_level(each(0..levels.size))
  for _ in 1..=40 {
    start = letters(campaign.current.puzzle().start())
    expect not starts.last_items(4).flat_map(word => with_mirror_image(word)).has(start)
    expect campaign.current.puzzle().par() == pars[campaign.level_index]
    expect campaign.solver.fewest_moves(campaign.current.puzzle().start())
      == campaign.level().fewest_moves()
    starts.push(start)
    _ = campaign.deal_again([])
  }
}

type Step = deal(times: DealCount) | go_to(SmallLevel) | take_back | hint | solve
type DealCount = Int where 1 <= it <= 8

test "a level and a deal number give the same puzzle, whatever came before" (steps: List<Step>) {
  set_time_limit(120s)
  var campaign = Campaign(Progress())
  for step in steps {
    match step {
      :deal(times) => for _ in 0..times { _ = campaign.deal_again([]) }
      :go_to(index) => campaign.change_level(index - campaign.level_index)
      :take_back => _ = campaign.take_back_deal()
      :hint => campaign.record_hint()
      :solve => campaign.record_solution(campaign.level().par())
    }

    var fresh = Campaign(Progress())
    if campaign.level_index > 0 { fresh.change_level(campaign.level_index) }
    for _ in 1..campaign.current.deal_number { _ = fresh.deal_again([]) }
    expect campaign.current.puzzle() == fresh.current.puzzle()
  }
}
