// Tubes for the tests, and what they pay.

import coinbox { Event, Tube, Value }

pub fn tube(value: Value, count: u8, capacity: u8 = 10) -> Tube { Tube { value, capacity, count } }

pub const nine_fives: Tube = tube(5, 9, 50)

// What's reported as this many 5s are paid.
pub fn fives_paid(count: Size) -> List<Event> { List.filled(count, Event.paid(5)) }

// Every amount that the tubes can pay, by trying each number of coins from each.
pub fn payable(tubes: [Tube]) -> List<Int> {
  var sums: List<Int> = [0]
  for each in tubes {
    if each.is_jammed or each.is_suspect { continue }
    sums = sums.flat_map(sum => List.filled_by(Int(each.count) + 1, n => sum + n * each.value))
  }

  sums
}
