fn stocked(coins: [(Value, u8)]) -> List<Tube> {
  coins.map(((value, count)) => Tube { value, capacity: 255, count })
}

fn planned(tubes: [Tube], amount: Amount) -> (Int, List<Int>) {
  var planner = Planner.new(tubes)
  paid = planner.plan(tubes, amount)
  (paid, planner.shares.map(share => Int(share.count)))
}

test "large coins go first, wherever their tubes are" {
  tubes = stocked([(2, 9), (20, 9), (5, 9)])
  expect planned(tubes, 47) == (47, [1, 2, 1])

  var planner = Planner.new(tubes)
  expect planner.plan(tubes, 47) == 47 and planner.first_tube() == 1
  expect planner.plan(tubes, 1) == 0 and planner.first_tube() is none
}

test "a large coin is passed over if the rest couldn't be paid" {
  expect planned(stocked([(5, 9), (2, 9)]), 6) == (6, [0, 3])
  expect planned(stocked([(50, 1), (20, 3)]), 60) == (60, [0, 3])
}

test "short of exact change, it pays as much as it can" {
  expect planned(stocked([(5, 9), (2, 9)]), 3) == (2, [0, 1])
  expect planned(stocked([(50, 2), (20, 1)]), Int.max_value()) == (120, [2, 1])
  expect planned([], 7) == (0, [])
}

test "a jammed tube pays nothing" {
  var tubes = stocked([(10, 9), (5, 9), (10, 1)])
  tubes[0].is_jammed = true
  expect planned(tubes, 30) == (30, [0, 4, 1])
}

test "full tubes of the largest coins" {
  tubes = stocked([(65_535, 255), (65_534, 255), (1, 255)])
  all_of_it = 255 * (65_535 + 65_534 + 1)
  expect planned(tubes, all_of_it) == (all_of_it, [255, 255, 255])
  expect planned(tubes, 65_534 * 200) == (65_534 * 200, [0, 200, 0])
}

// The plain version lists every amount that the coins can make, adding one coin at a time.
fn plain_best(tubes: [Tube], amount: Int) -> Int {
  var can_make = List.filled_by(amount + 1, sum => sum == 0)
  for tube in tubes {
    if tube.is_jammed or tube.is_suspect { continue }
    for _ in 0..tube.count {
      for sum in reverse Int(tube.value)..amount + 1 {
        if can_make[sum - tube.value] { can_make[sum] = true }
      }
    }
  }

  can_make.find_last_where(can => can) else panic("no coins make 0")
}

data SmallTube { value: u8, count: u8, is_jammed: Bool, is_suspect: Bool }
  where value > 0 and count <= 40

type SmallTubes = List<SmallTube> where it.size <= 6
type SmallAmount = Int where 0 <= it <= 1500
type SmallAmounts = List<SmallAmount> where it.size <= 4
type Scale = u16 where 1 <= it <= 5

// One planner makes several plans, so that anything left in its table would show.
test "it pays as much as a plain search" (small: SmallTubes, scale: Scale, amounts: SmallAmounts) {
  var tubes = small.map(tube => Tube {
    value: scale * tube.value,
    capacity: tube.count,
    count: tube.count,
    is_jammed: tube.is_jammed,
    is_suspect: tube.is_suspect,
  })

  var planner = Planner.new(tubes)
  for amount in amounts {
    paid = planner.plan(tubes, amount)
    expect paid == plain_best(tubes, amount)
    expect planner.shares.sum(share => Int(share.value) * share.count) == paid
    for at, share in planner.shares {
      expect share.count == 0 or not (tubes[at].is_jammed or tubes[at].is_suspect)
      tubes[at].count -= share.count
    }
  }
}

test "every amount from one awkward stock" {
  tubes = stocked([(7, each(0, 1, 6)), (64, each(0, 3)), (129, 2), (30, each(0, 4))])
  var planner = Planner.new(tubes)
  for amount in 0..620 {
    expect planner.plan(tubes, amount) == plain_best(tubes, amount)
  }
}

test "of the ways to pay the most, the plan has the most of the largest coins" {
  tubes = stocked([(4, each(0, 2, 5)), (10, each(1, 3)), (6, each(0, 4))])
  for amount in 0..80 {
    var best = (0, 0, 0, 0)
    for tens in 0..=Int(tubes[1].count) {
      for sixes in 0..=Int(tubes[2].count) {
        for fours in 0..=Int(tubes[0].count) {
          way = (tens * 10 + sixes * 6 + fours * 4, tens, sixes, fours)
          if way.0 <= amount and way > best { best = way }
        }
      }
    }

    expect planned(tubes, amount) == (best.0, [best.3, best.1, best.2])
  }
}
