// Scenes about when a lift may go ahead. Those that are numbered are the cases of the ticket that
// gave each lift a window.
import time
import server/scenarios { Reply, checkpoint, move_clock }
import ./main {
  Site, during, is_refused, lift_json, open_site, path_of, today_at, window_json, with_server,
}

fn set_clock(clock: Str) {
  wanted = time.parse(today_at(clock)) else panic("{clock} isn't a time")
  move_clock(wanted - Moment.from_ms(checkpoint().at))
}

fn open_at_seven() -> Site {
  set_clock("07:00")
  open_site()
}

// Asks for a lift that needs one approver, unless it's given another weight.
fn book(site: Site, window: Str, object_kg: Int = 1_000) -> Reply {
  site.ask(lift_json(object_kg, window: window))
}

fn count_permits(site: Site) -> Int { site.pat.get("/permits").int_at("permits.size") }

test "a window is shown in UTC, to the microsecond" with scenarios {
  with_server(() => {
    site = open_at_seven()
    reply = book(site, window_json("2027-03-01T09:00:00+01:00", "2027-03-01t10:00:00.123456789z"))
    expect reply.text_at("starts_at") == "2027-03-01T08:00:00.000Z"
    expect reply.text_at("ends_at") == "2027-03-01T10:00:00.123456Z"
  })
}

test "case 2: a request needs a window of up to 24 hours that isn't over" with scenarios {
  with_server(() => {
    site = open_at_seven()
    expect site.ask(`{"radius_m":12.5,"object_kg":1000,"rigging_kg":200}`).status() == 400
    for window in [
      "\"starts_at\":\"{today_at("08:00")}\"",
      window_json("2027-03-01T08:00:00", today_at("10:00")),
      during("08:00", "08:00"),
      during("06:00", "07:00"),
      window_json(today_at("08:00"), "2027-03-02T08:00:01Z"),
    ] {
      expect book(site, window).status() == 400
    }

    expect count_permits(site) == 0
    expect book(site, during("06:00", "07:30")).status() == 201
    expect book(site, window_json(today_at("08:00"), "2027-03-02T08:00:00Z")).status() == 201
  })
}

test "a bad window isn't saved, even for a lift that would be refused" with scenarios {
  with_server(() => {
    site = open_at_seven()
    for window in [
      during("09:00", "08:00"),
      during("06:00", "06:30"),
      window_json("2027-03-01T09:00:00+0100", today_at("10:00")),
      window_json(today_at("08:00"), "2027-03-01T11:00:00+01"),
      window_json("", ""),
      window_json("2027-02-29T08:00:00Z", today_at("08:00")),
      window_json(today_at("08:00"), "2027-03-02T08:00:00.000001Z"),
      window_json("0000-01-01T00:00:00Z", "9999-12-31T23:59:59Z"),
      window_json("9999-12-31T12:00:00Z", "9999-12-31T23:00:00-05:00"),
    ] {
      expect is_refused(book(site, window, 9_000), 400, "bad_window")
    }

    expect book(site, `"starts_at":null,"ends_at":null`).status() == 400
    expect book(site, "{during("08:00", "09:00")},\"window\":1").status() == 400
    expect count_permits(site) == 0
  })
}

test "a retry under a key is answered, even once its window is over" with scenarios {
  with_server(() => {
    site = open_at_seven()
    keyed = Site { ..site, pat: site.pat.with_header("idempotency-key", "k") }
    first = book(keyed, during("08:00", "09:00"))
    set_clock("09:30")
    expect path_of(book(keyed, during("08:00", "09:00"))) == path_of(first)
  })
}
