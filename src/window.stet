// The part of the day that a subscriber asks for.
import ./tape { Timestamp, parse_timestamp }

// It has the messages from `from` up to `until`, of which those before `start` are its warm-up.
pub data Window { from: Timestamp, start: Timestamp, until: Timestamp } where from <= start <= until

pub fn parse_window(from_digits: Str, start_digits: Str, until_digits: Str) -> Window? {
  from = try parse_timestamp(from_digits)
  start = try parse_timestamp(start_digits)
  until = try parse_timestamp(until_digits)
  if from <= start <= until { Window { from, start, until } } else { none }
}
