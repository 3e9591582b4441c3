// What a read of one interval of an index asks for, and what it finds.
import ./keys { IndexKey, Interval }
import ./rows { SharedRow }

pub type Direction = ascending | descending
pub type Limit = Int where 1 <= it

// Reads an interval's rows from one end, and stops once it has `limit` of them.
pub data Scan { interval: Interval, direction: Direction = :ascending, limit: Limit? = none }

// What a scan found. Only a change to an entry in `examined` can make it find anything else.
pub data Reading { rows: List<SharedRow>, examined: Interval }

pub spec fn Direction.meets_first(self, a: [u8], b: [u8]) -> Bool {
  match self {
    :ascending => a < b
    :descending => b < a
  }
}

pub fn Scan.reaches_first(self, a: IndexKey, b: IndexKey) -> Bool {
  if @direction is :ascending { a < b } else { a > b }
}

pub spec fn Scan.stops_at(self, key: [u8], examined: Interval) -> Bool {
  match @direction {
    :ascending => examined.low == @interval.low and examined.high == key
    :descending => examined.low == key and examined.high == @interval.high
  }
}

// Returns the part of the interval that a scan has examined if it stops at `key`.
pub fn Scan.as_far_as(self, key: IndexKey) -> Interval {
  claim if @direction is :ascending { result.low == @interval.low and result.high == key }
  claim if @direction is :descending { result.low == key and result.high == @interval.high }

  match @direction {
    :ascending => Interval { low: @interval.low, high: key }
    :descending => Interval { low: key, high: @interval.high }
  }
}
