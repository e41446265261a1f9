// Coins and fakes that stand still over the coils.

import coinbox/simulator { Piece }
import ./harness { Harness }
import ./rig { Rig }
import ./tubes { nine_fives }

test "a washer that's held on the front coil comes back" {
  set_time_limit(120s)
  pause = each(2000, 2300)
  for seed in 0..100 {
    var rig = Rig.new([nine_fives], seed)
    rig.open_charge(10)
    rig.machine.insert(:washer, 0.0)
    rig.run(1499)
    held = rig.machine.step()
    for _ in 0..pause { rig.feed(held) }
    rig.settle()

    // Had the gate opened, the washer would be reported as credited or unconfirmed.
    expect rig.events() == [:returned(none, :unknown)]
    expect rig.machine.cup == [:washer] and rig.box.amount_due() == 10
  }
}

test "2,000 of each good coin are all credited, if they roll freely" {
  set_time_limit(120s)
  piece = each(Piece.dot, Piece.comma, Piece.quill, Piece.folio, Piece.tome)
  for seed in 0..2000 {
    var rig = Rig.new([nine_fives], seed)
    rig.machine.insert(piece, 1.5 * F64(seed) / 1999.0)
    while rig.machine.is_moving() and rig.box.books.credit == 0 { rig.run(1) }
    expect rig.box.books.credit == piece.worth
  }
}
