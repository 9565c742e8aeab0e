// The time that a permit covers.
import time

// It includes its start, and excludes its end.
pub data Window { starts_at: Moment, ends_at: Moment } where is_window(starts_at, ends_at)

fn is_window(starts_at: Moment, ends_at: Moment) -> Bool {
  starts_at < ends_at and ends_at - starts_at <= 24h
}

// Returns none unless the end is after the start, and at most 24 hours after it.
pub fn Window.between(starts_at: Moment, ends_at: Moment) -> Window? {
  claim (result is not none) == (0 < ends_at.micros() - starts_at.micros() <= 86_400_000_000)
  claim if result is some(made) { made.starts_at == starts_at and made.ends_at == ends_at }

  if is_window(starts_at, ends_at) { Window { starts_at, ends_at } } else { none }
}

pub spec fn Window.includes(self, time: Moment) -> Bool { @starts_at <= time < @ends_at }

// Windows that only touch don't overlap.
pub fn Window.overlaps(self, other: Window) -> Bool {
  claim result == any time: Moment { @includes(time) and other.includes(time) }

  @starts_at < other.ends_at and other.starts_at < @ends_at
}

pub fn Window.contains(self, other: Window) -> Bool {
  claim result == (@includes(other.starts_at) and other.ends_at <= @ends_at)

  @starts_at <= other.starts_at and other.ends_at <= @ends_at
}

// The times that an approver says they're signing for. They needn't make a Window.
pub data NamedWindow { starts_at: Moment, ends_at: Moment }

// `time.parse` also takes offsets such as +01 and +0100, which aren't RFC 3339.
pub fn parse_time(text: Str) -> Moment? {
  has_zone = text.ends_with("Z") or text.ends_with("z") or text.get(text.size - 3) == ':'
  if has_zone { time.parse(text) } else { none }
}
