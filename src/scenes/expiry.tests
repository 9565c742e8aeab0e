// Scenes about a permit whose window ends, and that it stays expired if the clock is set back.
import server/scenarios { checkpoint, power_loss, send_sigterm, server_log, start, wait }
import ./helpers {
  approve, book, book_and_approve, cancel, complete, during, heavy_kg, is_refused, move,
  open_at_seven, path_of, paths_in, bookings_of, set_clock, table_json, today_at, window_json,
  with_server,
}

test "a permit is scheduled, approved in its window, and then expired" with scenarios {
  with_server(() => {
    site = open_at_seven()
    reply = book(site, window_json("2027-03-01T09:00:00+01:00", "2027-03-01T10:00:00Z"))
    expect reply.status() == 201 and reply.text_at("status") == "pending"
    expect reply.text_at("starts_at") == "2027-03-01T08:00:00.000Z"

    path = path_of(reply)
    expect approve(site.ann, path).text_at("status") == "scheduled"
    for (clock, status) in [
      ("07:59:59", "scheduled"),
      ("08:00:00", "approved"),
      ("09:59:59", "approved"),
      ("10:00:00", "expired"),
    ] {
      set_clock(clock)
      expect site.status_of(path) == status
      expect paths_in(site.bo.get("/permits?status={status}")) == [path]
    }

    expect is_refused(cancel(site.pat, path), 409, "already_ended")
    expect is_refused(complete(site.pat, path), 409, "not_approved")
  })
}

test "a pending permit expires while the server is down" with scenarios {
  with_server(() => {
    site = open_at_seven()
    path = path_of(book(site, during("08:00", "10:00"), heavy_kg))
    expect approve(site.ann, path).text_at("status") == "pending"
    set_clock("09:00")
    expect site.status_of(path) == "pending"

    send_sigterm()
    set_clock("10:30")
    start([])
    expect site.status_of(path) == "expired" and site.pat.get(path).int_at("approvals.size") == 1
    expect is_refused(approve(site.bo, path), 409, "not_pending")
  })
}

test "setting the clock back reopens no permit, and changes no ending" with scenarios {
  with_server(() => {
    site = open_at_seven()
    superseded = book_and_approve(site, during("08:00", "09:00"))
    site.set_table(table_json(percent: 75))
    expired = book_and_approve(site, window_json(today_at("08:00"), "2027-03-01T09:00:00.0005Z"))

    // The window ends while the server is running, or while it's down.
    set_clock("08:59:59")
    if each(true, false) {
      send_sigterm()
      set_clock("10:00")
      start([])
    }

    since = checkpoint()
    wait(5s)
    expect server_log(since.heard).is_empty()

    set_clock("08:30")
    expect site.status_of(expired) == "expired" and site.status_of(superseded) == "superseded"
    expect is_refused(complete(site.pat, expired), 409, "not_approved")

    site.set_table(table_json(percent: 80))
    power_loss()
    start([])
    expect site.status_of(expired) == "expired" and site.status_of(superseded) == "superseded"
  })
}

test "a permit that has just been booked over stays expired if the clock is set back"
    with scenarios {
  with_server(() => {
    site = open_at_seven()
    first = book_and_approve(site, during("07:00", "08:00"))
    set_clock("08:00")
    second = book_and_approve(site, during("07:00", "09:00"))
    set_clock("07:30")
    expect site.status_of(first) == "expired" and site.status_of(second) == "approved"
  })
}

test "a permit that has just been moved over stays expired if the clock is set back"
    with scenarios {
  with_server(() => {
    site = open_at_seven()
    first = book_and_approve(site, during("07:00", "08:00"))
    second = path_of(book(site, during("08:00", "09:00")))
    set_clock("08:00")
    expect move(site.pat, second, during("07:00", "09:00")).status() == 200
    set_clock("07:30")
    expect site.status_of(first) == "expired" and bookings_of(site) == [second]
  })
}

test "a moved permit's expiry is saved at its new end, and not at its old one" with scenarios {
  with_server(() => {
    site = open_at_seven()
    path = path_of(book(site, during("07:00", "09:00")))
    end = each("08:00", "10:00")
    _ = move(site.pat, path, during("07:00", end))

    since = checkpoint()
    set_clock("09:00")
    wait(5s)
    expect server_log(since.heard).is_empty()

    set_clock("07:30")
    expect site.status_of(path) == (if end == "08:00" { "expired" } else { "pending" })
  })
}

test "a permit expires on time even if the disk is too full to save that" with scenarios {
  with_server(() => {
    site = open_at_seven()
    path = book_and_approve(site, during("07:00", "08:00"))
    site.fill_disk()
    set_clock("08:00")
    expect site.status_of(path) == "expired"
    wait(5s)

    site.set_table(table_json(percent: 75))
    expect site.status_of(path) == "expired"
  })
}
