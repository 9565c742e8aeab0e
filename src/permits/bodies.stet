// Reads the bodies of requests, moves and approvals, and refuses a malformed one with 400.
import error
import format
import json { Json }
import ../capacity { Lift }
import ../window { NamedWindow, parse_time, Window }

pub data NewPermit is Json { lift: format.Flat<Lift>, starts_at: Text, ends_at: Text }
pub data NewWindow is Json { starts_at: Text, ends_at: Text }

fn read_time(text: Str) -> Moment {
  parse_time(text)
    else fail bad_window("starts_at and ends_at must be RFC 3339 times, with Z or an offset")
}

pub fn read_window(start: Str, end: Str) -> Window {
  Window.between(read_time(start), read_time(end))
    else fail bad_window("ends_at must be after starts_at, by at most 24 hours")
}

pub fn bad_window(reason: error.Sentence) -> error.Error {
  error.bad_request(reason, code: "bad_window")
}

data ApprovalBody { starts_at: Text?, ends_at: Text? }
ApprovalBody is Json { null_is_none = false }

// Returns none if the body names no window. One that says anything else may mean "no", so it's
// refused.
pub fn read_named_window(body: [u8]) -> NamedWindow? {
  if body.is_empty() { return none }

  sent = json.decode_strict<ApprovalBody>(body) catch _ { fail bad_approval() }
  match (sent.starts_at, sent.ends_at) {
    (none, none) => none
    (some(start), some(end)) => NamedWindow { starts_at: read_time(start), ends_at: read_time(end) }
    else => fail bad_approval()
  }
}

fn bad_approval() -> error.Error {
  error.bad_request("an approval takes just starts_at and ends_at. To say no, cancel the permit")
}
