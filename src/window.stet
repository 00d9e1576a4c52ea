// The part of the day that a subscriber asks for.
import ./tape { Timestamp }

// It has the messages from `from` up to `until`, of which those before `start` are its warm-up.
pub data Window { from: Timestamp, start: Timestamp, until: Timestamp } where from <= start <= until
