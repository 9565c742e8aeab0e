// Scenes about moving a permit's window, and which approvals a move voids.
import tasks
import server/scenarios { anonymous, power_loss, start }
import ./helpers {
  admin, approve, approve_for, book, book_and_approve, cancel, complete, during, enroll, has_window,
  heavy_kg, is_booked_by, is_refused, is_refused_with, is_unchanged, move, open_at_seven,
  open_with_one_role_each, path_of, bookings_of, set_clock, table_json, today_at, window_json,
  with_server,
}

test "a moved permit holds its new window, and frees its old one" with scenarios {
  with_server(() => {
    site = open_at_seven()
    p = book(site, during("08:00", "10:00"))
    expect p.json_at("moves") == "[]"

    set_clock("07:10")
    path = path_of(p)
    reply = move(site.pat, path, during("08:30", "10:30"))
    expect reply.status() == 200 and reply.text_at("status") == "pending" and path_of(reply) == path
    expect has_window(reply, "08:30", "10:30") and reply.int_at("moves.size") == 1
    expect reply.text_at("moves.0.by") == "pat" and has_window(reply, "08:00", "10:00", "moves.0.")
    expect reply.text_at("moves.0.at").starts_with("2027-03-01T07:10:00.")
    expect book(site, during("08:00", "08:30")).status() == 201
    expect is_booked_by(book(site, during("10:00", "11:00")), p)

    set_clock("07:20")
    expect approve_for(site.ann, path, during("08:30", "10:30")).status() == 200
    for (clock, status) in [("08:15", "scheduled"), ("10:15", "approved"), ("10:30", "expired")] {
      set_clock(clock)
      expect site.status_of(path) == status
    }
  })
}

test "a permit that's cut short keeps its approval" with scenarios {
  with_server(() => {
    site = open_at_seven()
    path = book_and_approve(site, during("08:00", "12:00"))
    approvals = site.pat.get(path).json_at("approvals")

    set_clock("09:00")
    reply = move(site.pat, path, during("08:00", "10:00"))
    expect reply.status() == 200 and reply.text_at("status") == "approved"
    expect reply.json_at("approvals") == approvals and not reply.contains("voided_approvals")
    expect book(site, during("10:00", "12:00")).status() == 201

    set_clock("10:00")
    expect site.status_of(path) == "expired"
  })
}

test "a move can't overlap another permit, and reorders the schedule" with scenarios {
  with_server(() => {
    site = open_at_seven()
    p = book(site, during("08:00", "09:00"))
    (q, r) = (book(site, during("10:00", "11:00")), book(site, during("12:00", "13:00")))
    expect is_booked_by(move(site.pat, path_of(p), during(each("10:30", "08:30"), "12:30")), q)
    expect is_unchanged(site, p)

    expect move(site.pat, path_of(p), during("11:00", "12:00")).status() == 200
    expect bookings_of(site) == [q, p, r].map(path_of)
  })
}

test "only its requester moves a permit, as a planner, to a good window" with scenarios {
  with_server(() => {
    site = open_at_seven()
    p = book(site, during("08:00", "09:00"))
    (path, later) = (path_of(p), during("09:00", "10:00"))
    expect is_refused(move(enroll("cy", ["planner"]), path, later), 403, "not_requester")
    for other in [site.ann, site.olga, admin()] {
      expect is_refused(move(other, path, later), 403, "missing_role")
    }

    expect move(anonymous(), path, later).status() == 401
    expect move(each(site.pat, site.ann), "/permits/unknown", later).status() == 404
    expect move(site.pat, path, "\"ends_at\":\"{today_at("10:00")}\"").status() == 400
    expect move(site.pat, path, "{later},\"object_kg\":9000").status() == 400
    for window in [
      during("09:00", "09:00"),
      during("06:00", "07:00"),
      window_json(today_at("08:00"), "2027-03-02T08:00:01Z"),
      window_json("2027-03-01T09:00:00+0100", today_at("10:00")),
    ] {
      expect is_refused(move(site.pat, path, window), 400, "bad_window")
    }

    _ = admin().put("/people/pat/roles", `{"roles":["approver"]}`)
    expect is_refused(move(site.pat, path, later), 403, "missing_role")
    expect is_unchanged(site, p)
  })
}

test "a permit that has ended can't be moved" with scenarios {
  with_server(() => {
    site = open_at_seven()
    w = path_of(book(site, during("07:00", "08:00")))
    x = path_of(book(site, during("09:00", "10:00")))
    y = path_of(book(site, during("11:00", "12:00")))
    refused = path_of(book(site, during("11:00", "12:00"), 9_000))
    _ = cancel(site.pat, x)
    set_clock("08:30")
    site.set_table(table_json(percent: 75))

    window = each(during("14:00", "15:00"), during("11:00", "12:00"))
    for (path, status) in [
      (w, "expired"),
      (x, "canceled"),
      (y, "superseded"),
      (refused, "refused"),
    ] {
      expect is_refused(move(site.pat, path, window), 409, "already_ended")
      expect site.status_of(path) == status
    }
  })
}

test "a permit is moved 20 times, and sending its own window isn't a move" with scenarios {
  with_server(() => {
    site = open_at_seven()
    p = book(site, during("08:00", "09:00"))
    path = path_of(p)
    same =
      move(site.pat, path, window_json("2027-03-01T09:00:00+01:00", "2027-03-01T10:00:00+01:00"))
    expect same.status() == 200 and same.body == p.body

    for minute in 1..=20 {
      window = during("08:{minute.zero_pad(2)}", "09:{minute.zero_pad(2)}")
      expect move(site.pat, path, window).status() == 200
    }

    expect is_refused(move(site.pat, path, during("08:21", "09:21")), 409, "too_many_moves")
    expect move(site.pat, path, during("08:20", "09:20")).status() == 200

    start([])
    saved = site.pat.get(path)
    expect has_window(saved, "08:20", "09:20") and saved.int_at("moves.size") == 20
    expect has_window(saved, "08:00", "09:00", "moves.0.")
    expect has_window(saved, "08:19", "09:19", "moves.19.")
  })
}

test "a move's window is checked first, then its caller, its permit's end, its count and its crane"
    with scenarios {
  with_server(() => {
    site = open_with_one_role_each()
    (path, taken) = (path_of(book(site, during("08:00", "09:00"))), during("12:00", "13:00"))
    expect book(site, taken).status() == 201
    for minute in 1..=20 {
      expect move(site.pat, path, during("08:00", "09:{minute.zero_pad(2)}")).status() == 200
    }

    extra = move(site.pat, path, taken)
    expect is_refused_with(extra, 409, "too_many_moves", "a permit can be moved 20 times")

    expect cancel(site.pat, path).status() == 200
    expect is_refused(move(site.pat, path, taken), 409, "already_ended")
    expect is_refused(move(enroll("cy", ["planner"]), path, taken), 403, "not_requester")

    over = during("05:00", "06:00")
    expect is_refused(move(site.ann, "/permits/unknown", over), 400, "bad_window")
  })
}

test "of two moves at once to one window, one is made" with scenarios {
  with_server(() => {
    site = open_at_seven()
    asked = [book(site, during("08:00", "09:00")), book(site, during("09:00", "10:00"))]
    replies = simulate(only: [], () => tasks.map_index(2, i => {
      move(site.pat, path_of(asked[i]), during("14:00", "15:00"))
    }))

    (won, lost) = if replies[0].status() == 200 { (0, 1) } else { (1, 0) }
    expect has_window(replies[won], "14:00", "15:00") and is_unchanged(site, replies[won])
    expect is_booked_by(replies[lost], asked[won]) and is_unchanged(site, asked[lost])
  })
}

test "a move outside the signed window needs signing again, and the record shows both"
    with scenarios {
  with_server(() => {
    site = open_at_seven()
    path = book_and_approve(site, during("08:00", "10:00"))
    signed_at = site.pat.get(path).json_at("approvals.0.at")

    set_clock("09:00")
    reply = move(
      site.pat,
      path,
      each(
        during("08:30", "10:30"),
        during("07:59:59", "10:00"),
        window_json(today_at("08:00"), "2027-03-01T10:00:00.000001Z"),
      ),
    )
    expect reply.status() == 200 and reply.text_at("status") == "pending"
    expect reply.json_at("approvals") == "[]"
    expect reply.json_at("moves")
      == "[\{\"by\":\"pat\",\"at\":{reply.json_at("moves.0.at")},{during("08:00", "10:00")}}]"
    voided = "[\{\"by\":\"ann\",\"at\":{signed_at},{during("08:00", "10:00")}}]"
    expect reply.json_at("voided_approvals") == voided
    expect is_refused(complete(site.pat, path), 409, "not_approved")
    expect is_booked_by(book(site, during("09:00", "09:30")), reply)

    // Going back revives nothing.
    expect move(site.pat, path, during("08:00", "10:00")).text_at("status") == "pending"
    expect is_refused(approve(site.pat, path), 403, "own_request")
    again = approve_for(each(site.ann, site.bo), path, during("08:00", "10:00"))
    expect again.text_at("status") == "approved" and again.json_at("voided_approvals") == voided

    power_loss()
    start([])
    expect is_unchanged(site, again)
  })
}

test "each of two approvals counts within the window that it was signed for" with scenarios {
  with_server(() => {
    site = open_at_seven()
    path = path_of(book(site, during("08:00", "12:00"), heavy_kg))
    _ = approve(site.ann, path)
    _ = move(site.pat, path, during("08:00", "10:00"))
    expect approve_for(site.bo, path, during("08:00", "10:00")).text_at("status") == "scheduled"

    reply = move(site.pat, path, during("09:00", "11:00"))
    expect reply.text_at("status") == "pending" and reply.text_at("approvals.0.by") == "ann"
    expect reply.text_at("voided_approvals.0.by") == "bo"
    expect has_window(reply, "08:00", "10:00", "voided_approvals.0.")
    expect is_refused(approve(site.ann, path), 409, "already_approved")
    expect approve_for(site.bo, path, during("09:00", "11:00")).text_at("status") == "scheduled"
  })
}

test "a move that's turned away voids no approval" with scenarios {
  with_server(() => {
    site = open_at_seven()
    signed = site.pat.get(book_and_approve(site, during("08:00", "09:00")))
    other = book(site, during("09:00", "10:00"))
    expect is_booked_by(move(site.pat, path_of(signed), during("08:30", "09:30")), other)

    site.fill_disk()
    expect is_refused(move(site.pat, path_of(signed), during("14:00", "15:00")), 507, "full")
    expect move(site.pat, path_of(signed), during("08:00", "09:00")).body == signed.body
    expect is_unchanged(site, signed)
  })
}

test "of a move and a request at once for one window, one is saved" with scenarios {
  with_server(() => {
    site = open_at_seven()
    (path, wanted) = (path_of(book(site, during("08:00", "09:00"))), during("14:00", "15:00"))
    statuses = simulate(only: [], () => tasks.map_index(2, i => {
      if i == 0 { move(site.pat, path, wanted).status() } else { book(site, wanted).status() }
    }))

    expect statuses == [200, 409] or statuses == [409, 201]
  })
}
