// Whole payouts, with jams and interruptions. The debt is compared with a plain search.

import coinbox { Reading }
import ./harness { Harness }
import ./probe { Probe }
import ./tubes { payable, tube }

type Count = u8 where it <= 6

// What happens after one push.
type Interruption = nothing | pull_back | insert | ask(u8)
data Stroke { interruption: Interruption = :nothing, jams: Bool = false }
type Strokes = List<Stroke> where it.size <= 10

fn unpayable(probe: Probe) -> Int {
  unpaid = probe.box.books.accepted - probe.box.books.change
  unpaid - (payable(probe.box.tubes).filter(sum => sum <= unpaid).max() else panic("0 is payable"))
}

test "a debt is only what the tubes couldn't pay" (counts: [Count; 4], strokes: Strokes) {
  var probe = Probe.new([tube(2, 0), tube(5, 0), tube(20, 0), tube(5, 0)])
  for value in [u16(20), 20, 2, 2, 2, 5] { probe.pay(value) }
  for at, count in counts { probe.box.restock(at, count) }

  var expected = unpayable(probe), pushes = 0
  probe.refund()
  while probe.box.is_busy() {
    some(:push(at)) = probe.outputs().last() else panic("a payout waits only for a push")
    stroke = strokes.get(pushes) else Stroke {}
    pushes += 1
    match stroke.interruption {
      :nothing => {}
      :pull_back => probe.pull_back()
      :insert => probe.roll(5)
      :ask(amount) => expect probe.box.can_pay(amount) == payable(probe.box.tubes).has(amount)
    }

    if stroke.jams {
      while not probe.box.tubes[at].is_jammed { probe.wait(1) }
      expected = unpayable(probe)
    } else {
      probe.feed(Reading { fallen_from: at })
    }
  }

  expect probe.box.books.debts == expected and probe.box.books.change == 51 - expected
}
