// The hardware, as the driver sees it.
//
//     slot -> front coil -> rear coil -> gate -> exit sensor -> sorter -> tubes or cashbox
//                                          |                                |
//                                          +---------> return cup <---------+

part of coinbox

// A tube is named by its position in the list that the box was made with.
pub type Route = cashbox | tube(Size)

// Each operation starts a movement, and returns at once. At the start, the gate has to be shut and
// the sorter has to lead to the cashbox.
pub port Mechanism {
  // A coin that meets a shut gate rolls to the return cup. The gate has to shut in less time than a
  // coin takes to reach it from the front coil.
  set_gate(is_open: Bool)

  // This is called as a coin leaves the exit sensor, so the sorter has to move before it arrives.
  set_sorter(route: Route)

  // One stroke of a tube's slide, which pays one coin unless it jams.
  push(tube: Size)
}

// What the sensors say at one tick.
pub data Reading {
  coils: Sample = Sample { front: 0, rear: 0 },
  beams: Beams = :neither,

  // The tube that a coin has just fallen from. Each coin is in just one reading, so if two fall at
  // once, keep one for the next.
  fallen_from: Size? = none,
}

pub type Ticks = u32 where it > 0
pub type Distance = u16 where it > 0

// A mechanism's sizes and timings, and when it takes coins.
pub data Settings {
  threshold: Threshold,

  // From the front coil to the rear one, and from that to the gate, in any one unit.
  coil_gap: Distance,
  gate_distance: Distance,

  // The longest that the gate takes to open, with some to spare for a coin that gathers speed.
  // During a charge, the box plans change before it opens the gate, so allow for that too.
  gate_ticks: Ticks,

  // The longest that a coin takes from leaving the coils to reaching the gate.
  approach_ticks: Ticks,

  // The longest that a coin takes from leaving the coils to leaving the exit sensor.
  passage_ticks: Ticks,

  // The longest that a coin takes from leaving the exit sensor to landing.
  sorter_ticks: Ticks,

  // The longest that a coin takes to fall after a push. After that, its tube counts as jammed.
  payout_ticks: Ticks,

  // Whether a good coin comes back unless a charge is open.
  needs_charge: Bool = false,

  // The coils count as blocked once something has been over them for this long. It has to be longer
  // than the slowest coin takes to cross them.
  blocked_ticks: Ticks = 20_000,
}

// Whether the gate has been told to be open, after these calls.
spec fn gate_after(was_open: Bool, calls: [CallOf<Mechanism.set_gate>]) -> Bool {
  if calls.last() is some(call) { call.args.is_open } else { was_open }
}

// Where the sorter has been told to lead, after these calls.
spec fn route_after(was: Route, calls: [CallOf<Mechanism.set_sorter>]) -> Route {
  if calls.last() is some(call) { call.args.route } else { was }
}
