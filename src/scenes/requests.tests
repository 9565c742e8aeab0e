// Scenes about requesting a permit: the check of its lift, and the numbers and windows that it
// takes.
import server/scenarios
import ./helpers {
  approve, at_hour, book, count_permits, during, is_refused, lift_json, open_at_seven, open_site,
  open_with_one_role_each, path_of, register, this_morning, today_at, window_json, with_server,
}

test "a request is checked with its rigging, against the lower of two rows" with scenarios {
  with_server(() => {
    site = open_site()
    reply = site.ask(lift_json(2_999))
    expect reply.status() == 201 and reply.text_at("status") == "pending"
    expect reply.int_at("load_kg") == 3_199 and reply.int_at("capacity_kg") == 4_000
    expect reply.int_at("object_kg") == 2_999 and reply.int_at("rigging_kg") == 200
    expect reply.text_at("verdict") == "needs_one_approver"
      and reply.text_at("requested.by") == "pat"
    expect site.ann.get(path_of(reply)).body == reply.body

    expect site.ask(lift_json(3_000, window: at_hour(14))).text_at("verdict")
      == "needs_two_approvers"
    expect site.ask(lift_json(3_800, window: at_hour(15))).text_at("verdict")
      == "needs_two_approvers"
    expect is_refused(site.ann.post("{site.crane}/permits", lift_json(1)), 403, "missing_role")
    expect site.pat.post("/cranes/unknown/permits", lift_json(1)).status() == 404
  })
}

test "a lift that's overweight or outside the table is refused, and stays on record"
    with scenarios {
  with_server(() => {
    site = open_site()
    for (lift, verdict) in [
      (lift_json(3_801), "overweight"),
      (lift_json(1, radius_m: "4.999"), "outside_table"),
      (lift_json(1, radius_m: "20.001"), "outside_table"),
    ] {
      reply = site.ask(lift)
      expect reply.status() == 201 and reply.text_at("status") == "refused"
      expect reply.text_at("verdict") == verdict
      expect site.olga.get(path_of(reply)).body == reply.body
    }
  })
}

fn with_window(lift: Str) -> Text { lift.replace("}", ",{this_morning()}}") }

test "a request's numbers are never assumed or rounded" with scenarios {
  with_server(() => {
    site = open_site()
    lifts: List<Text> = [
      with_window(`{"radius_m":10,"object_kg":100}`),
      with_window(`{"radius_m":10,"object_kg":100,"rigging_kg":null}`),
      with_window(`{"radius_m":10,"object_kg":4000.4,"rigging_kg":0}`),
      lift_json(5_000, rigging_kg: -2_000),
      lift_json(0),
      lift_json(Int.max_value()),
      lift_json(100, radius_m: "20.0004"),
    ]
    for lift in lifts { expect site.ask(lift).status() == 400 }
  })
}

test "a number that's sent twice is refused, and neither is picked" with scenarios {
  with_server(() => {
    site = open_site()
    twice = with_window(`{"radius_m":10,"object_kg":9000,"rigging_kg":0,"object_kg":1}`)
    expect site.ask(twice).status() == 400
    expect site.ask(with_window(lift_json(1))).status() == 400
  })
}

test "each limit takes its last value, and refuses the next" with scenarios {
  with_server(() => {
    site = open_site()
    most = 1_000_000_000
    for (last, next) in [
      (lift_json(1, radius_m: "0"), lift_json(1, radius_m: "-0.001")),
      (lift_json(1, radius_m: "10000"), lift_json(1, radius_m: "10000.001")),
      (lift_json(most), lift_json(most + 1)),
      (lift_json(1, 0), lift_json(1, -1)),
      (lift_json(1, most), lift_json(1, most + 1)),
    ] {
      expect site.ask(last).status() == 201 and site.ask(next).status() == 400
    }

    expect site.ask(lift_json(1, window: at_hour(14)).pad_end(65_536)).status() == 201
    expect site.ask(lift_json(1, window: at_hour(14)).pad_end(65_537)).status() == 413
    expect register(site.olga, "x".repeat(200)).status() == 201
    expect register(site.olga, "x".repeat(201)).status() == 400
    expect site.pat.get("/permits?limit=200").status() == 200
    expect site.pat.get("/permits?limit=201").status() == 400
  })
}

test "a request needs a window of up to 24 hours that isn't over" with scenarios {
  with_server(() => {
    site = open_at_seven()
    expect site.ask(`{"radius_m":12.5,"object_kg":1000,"rigging_kg":200}`).status() == 400
    for window in [
      "\"starts_at\":\"{today_at("08:00")}\"",
      window_json("2027-03-01T08:00:00", today_at("10:00")),
      during("08:00", "08:00"),
      during("06:00", "07:00"),
      window_json(today_at("08:00"), "2027-03-02T08:00:01Z"),
    ] {
      expect book(site, window).status() == 400
    }

    expect count_permits(site) == 0
    begun = book(site, during("06:00", "07:30"))
    expect begun.status() == 201
    expect approve(site.ann, path_of(begun)).text_at("status") == "approved"
    expect book(site, window_json(today_at("08:00"), "2027-03-02T08:00:00Z")).status() == 201
  })
}

test "a bad window isn't saved, even for a lift that would be refused" with scenarios {
  with_server(() => {
    site = open_at_seven()
    for window in [
      during("09:00", "08:00"),
      during("06:00", "06:30"),
      window_json("2027-03-01T09:00:00+0100", today_at("10:00")),
      window_json(today_at("08:00"), "2027-03-01T11:00:00+01"),
      window_json("", ""),
      window_json("2027-02-29T08:00:00Z", today_at("08:00")),
      window_json(today_at("08:00"), "2027-03-02T08:00:00.000001Z"),
      window_json("0000-01-01T00:00:00Z", "9999-12-31T23:59:59Z"),
      window_json("9999-12-31T12:00:00Z", "9999-12-31T23:00:00-05:00"),
    ] {
      expect is_refused(book(site, window, 9_000), 400, "bad_window")
    }

    expect book(site, `"starts_at":null,"ends_at":null`).status() == 400
    expect book(site, "{during("08:00", "09:00")},\"window\":1").status() == 400
    expect count_permits(site) == 0
  })
}

test "a request's window is checked first, then its caller, and then its crane" with scenarios {
  with_server(() => {
    site = open_with_one_role_each()
    path = "/cranes/unknown/permits"
    over = lift_json(1_000, window: during("05:00", "06:00"))
    ahead = lift_json(1_000, window: during("08:00", "09:00"))
    expect is_refused(site.ann.post(path, over), 400, "bad_window")
    expect is_refused(site.ann.post(path, ahead), 403, "missing_role")
    expect site.pat.post(path, ahead).status() == 404
  })
}
