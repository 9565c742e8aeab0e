// Scenes about when a lift may go ahead. Those that are numbered are the cases of the ticket that
// gave each lift a window.
import tasks
import server/scenarios {
  checkpoint, power_loss, send_sigterm, server_log, set_disk_fault, start, wait,
}
import ./scenes/helpers {
  Site, approve, book, book_and_approve, cancel, complete, during, heavy_kg, is_refused,
  open_at_seven, path_of, paths_in, reopen_at_seven, schedule_of, set_clock, table_json, today_at,
  window_json, with_old_store, with_server, without_empty_moves,
}

test "case 1: a permit is scheduled, approved in its window, and then expired" with scenarios {
  with_server(() => {
    site = open_at_seven()
    reply = book(site, window_json("2027-03-01T09:00:00+01:00", "2027-03-01T10:00:00Z"))
    expect reply.status() == 201 and reply.text_at("status") == "pending"
    expect reply.text_at("starts_at") == "2027-03-01T08:00:00.000Z"

    path = path_of(reply)
    expect approve(site.ann, path).text_at("status") == "scheduled"
    for (clock, status) in [
      ("07:59:59", "scheduled"),
      ("08:00:00", "approved"),
      ("09:59:59", "approved"),
      ("10:00:00", "expired"),
    ] {
      set_clock(clock)
      expect site.status_of(path) == status
      expect paths_in(site.bo.get("/permits?status={status}")) == [path]
    }

    expect is_refused(cancel(site.pat, path), 409, "already_ended")
    expect is_refused(complete(site.pat, path), 409, "not_approved")
  })
}

test "a retry under a key is answered, even once its window is over" with scenarios {
  with_server(() => {
    site = open_at_seven()
    keyed = Site { ..site, pat: site.pat.with_header("idempotency-key", "k") }
    first = book(keyed, during("08:00", "09:00"))
    set_clock("09:30")
    expect path_of(book(keyed, during("08:00", "09:00"))) == path_of(first)
  })
}

test "a completion ignores its Idempotency-Key, and works on a full disk" with scenarios {
  with_server(() => {
    site = open_at_seven()
    path = book_and_approve(site, during("07:00", "08:00"))
    site.fill_disk()

    olga = site.olga.with_header("idempotency-key", each("k", "k".repeat(2_000)))
    expect complete(olga, path).status() == 200
    expect is_refused(complete(olga, path), 409, "not_approved")

    power_loss()
    start([])
    expect site.status_of(path) == "completed"
  })
}

test "case 5: a pending permit expires while the server is down" with scenarios {
  with_server(() => {
    site = open_at_seven()
    path = path_of(book(site, during("08:00", "10:00"), heavy_kg))
    expect approve(site.ann, path).text_at("status") == "pending"
    set_clock("09:00")
    expect site.status_of(path) == "pending"

    send_sigterm()
    set_clock("10:30")
    start([])
    expect site.status_of(path) == "expired" and site.pat.get(path).int_at("approvals.size") == 1
    expect is_refused(approve(site.bo, path), 409, "not_pending")
  })
}

test "a permit that has just been booked over stays expired if the clock is set back"
    with scenarios {
  with_server(() => {
    site = open_at_seven()
    first = book_and_approve(site, during("07:00", "08:00"))
    set_clock("08:00")
    second = book_and_approve(site, during("07:00", "09:00"))
    set_clock("07:30")
    expect site.status_of(first) == "expired" and site.status_of(second) == "approved"
  })
}

// The last build before there were windows wrote this store, and this is how it listed its permits,
// one of each status.
const old_store = embed "../test/before_windows/data/"
const old_permits: Str = embed "../test/before_windows/permits.json"

test "case 8: permits from before there were windows have ended, and stay as they are"
    with scenarios {
  with_old_store(old_store, () => {
    site = reopen_at_seven()
    pat = site.pat

    expected = old_permits
      .replace("\n", "")
      .replace(`"pending"`, `"expired"`)
      .replace(`"approved"`, `"expired"`)
    expect without_empty_moves(pat.get("/permits")) == expected
    expired = paths_in(pat.get("/permits?status=expired"))
    expect expired.size == 2 and schedule_of(site).is_empty()
    for path in expired { expect is_refused(cancel(pat, path), 409, "already_ended") }

    // The table is changed with or without a new permit on it.
    page = if each(true, false) {
      expect book(site, during("08:00", "09:00")).status() == 201
      "/permits?from={pat.get("/permits?limit=1").text_at("next")}"
    } else {
      "/permits"
    }

    site.set_table(table_json(percent: 75))
    start([])
    expect without_empty_moves(pat.get(page)) == expected
  })
}

test "setting the clock back reopens no permit, and changes no ending" with scenarios {
  with_server(() => {
    site = open_at_seven()
    superseded = book_and_approve(site, during("08:00", "09:00"))
    site.set_table(table_json(percent: 75))
    expired = book_and_approve(site, window_json(today_at("08:00"), "2027-03-01T09:00:00.0005Z"))

    // The window ends while the server is running, or while it's down.
    set_clock("08:59:59")
    if each(true, false) {
      send_sigterm()
      set_clock("10:00")
      start([])
    }

    since = checkpoint()
    wait(5s)
    expect server_log(since.heard).is_empty()

    set_clock("08:30")
    expect site.status_of(expired) == "expired" and site.status_of(superseded) == "superseded"
    expect is_refused(complete(site.pat, expired), 409, "not_approved")

    site.set_table(table_json(percent: 80))
    power_loss()
    start([])
    expect site.status_of(expired) == "expired" and site.status_of(superseded) == "superseded"
  })
}

test "a permit expires on time even if the disk is too full to save that" with scenarios {
  with_server(() => {
    site = open_at_seven()
    path = book_and_approve(site, during("07:00", "08:00"))
    site.fill_disk()
    set_clock("08:00")
    expect site.status_of(path) == "expired"
    wait(5s)

    site.set_table(table_json(percent: 75))
    expect site.status_of(path) == "expired"
  })
}

test "a permit that's completed at the last moment is never shown as expired" with scenarios {
  with_server(() => {
    site = open_at_seven()
    path = book_and_approve(site, during("07:00", "08:00"))
    set_clock("07:59:59")
    wait(800ms)

    // The window ends while the completion is on its way to the disk.
    set_disk_fault(:slow(500ms))
    seen = tasks.map_index(5, i => {
      if i == 0 { return complete(site.pat, path).text_at("status") }
      wait(300ms)
      if i <= 2 {
        site.status_of(path)
      } else {
        site.pat.get("/permits").text_at("permits.0.status")
      }
    })

    expect seen == List.filled(5, "completed")
  })
}
