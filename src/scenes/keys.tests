// Scenes about a call that arrives again under its Idempotency-Key.
import tasks
import server/scenarios { Reply, TestClient, move_clock, power_loss, start, stored_rows }
import ./helpers {
  Site, admin, approve, approve_for, book, book_and_approve, cancel, complete, during, is_booked_by,
  is_refused, is_unchanged, move, open_at_seven, open_site, open_with_one_role_each, path_of,
  paths_in, set_clock, table_json, window_json, with_server,
}

fn pat_under(site: Site, key: Str) -> TestClient { site.pat.with_header("idempotency-key", key) }

fn is_already_done(reply: Reply) -> Bool { is_refused(reply, 409, "already_done") }

test "a retry under a key is answered, even once its window is over" with scenarios {
  with_server(() => {
    site = open_at_seven()
    keyed = Site { ..site, pat: site.pat.with_header("idempotency-key", "k") }
    first = book(keyed, during("08:00", "09:00"))
    set_clock("09:30")
    expect path_of(book(keyed, during("08:00", "09:00"))) == path_of(first)
  })
}

fn version_and_share(crane: Reply) -> (Int, Int) {
  (crane.int_at("table.version"), crane.int_at("table.second_approver_percent"))
}

test "a late repeat of a table or a request gets its first reply, and changes nothing"
    with scenarios {
  with_server(() => {
    site = open_with_one_role_each()
    chart = "{site.crane}/table"
    for (key, percent) in [("t1", 75), ("t2", 70)] {
      olga = site.olga.with_header("idempotency-key", key)
      expect olga.put(chart, table_json(percent: percent)).status() == 200
    }

    keyed = Site { ..site, pat: pat_under(site, "r") }
    first = book(keyed, during("08:00", "09:00"))
    path = path_of(first)

    late = site.olga.with_header("idempotency-key", "t1").put(chart, table_json(percent: 75))
    expect late.status() == 200 and version_and_share(late) == (2, 75)
    expect version_and_share(site.olga.get(site.crane)) == (3, 70)
    expect site.status_of(path) == "pending"

    expect cancel(site.pat, path).status() == 200
    again = book(keyed, during("08:00", "09:00"))
    expect again.status() == 201 and again.body == first.body
    expect paths_in(site.pat.get("/permits")) == [path] and site.status_of(path) == "canceled"
  })
}

test "a repeated approval doesn't say that a superseded permit is approved" with scenarios {
  with_server(() => {
    site = open_site()
    path = path_of(book(site))
    ann = site.ann.with_header("idempotency-key", "k")
    expect approve(ann, path).text_at("status") == "approved"
    site.set_table(table_json(3_000))
    expect is_refused(approve(ann, path), 409, "already_approved")
  })
}

test "a voided approval's repeat signs again once the permit is back in its window" with scenarios {
  with_server(() => {
    site = open_with_one_role_each()
    (window, ann) = (during("08:00", "09:00"), site.ann.with_header("idempotency-key", "k"))
    path = path_of(book(site, window))
    expect approve_for(ann, path, window).text_at("status") == "scheduled"
    expect move(site.pat, path, during("14:00", "15:00")).status() == 200
    expect move(site.pat, path, window).text_at("status") == "pending"

    again = approve_for(ann, path, window)
    expect again.status() == 200 and again.text_at("status") == "scheduled"
    expect again.int_at("approvals.size") == 1 and again.int_at("voided_approvals.size") == 1
    expect again.int_at("moves.size") == 2 and is_unchanged(site, again)
  })
}

// The store turns a write away if it can't keep its key: one that's used, malformed, or one too
// many. A cancellation that keeps no key can't be refused for any of those.
test "a cancellation never depends on its Idempotency-Key, and doesn't keep it" with scenarios {
  with_server(() => {
    site = open_site()
    (first, second) = (path_of(book(site)), path_of(site.ask_with_key(1)))
    for path in [first, second] { _ = approve(site.ann, path) }

    kept = stored_rows("kit_keys_used").size
    pat = site.pat.with_header("idempotency-key", each("new", "key-1", "", "k".repeat(2_000)))
    for path in [first, second] {
      expect cancel(pat, path).status() == 200 and site.status_of(path) == "canceled"
    }

    expect kept == 1 and stored_rows("kit_keys_used").size == kept
  })
}

test "a completion ignores its Idempotency-Key, and works on a full disk" with scenarios {
  with_server(() => {
    site = open_at_seven()
    path = book_and_approve(site, during("07:00", "08:00"))
    site.fill_disk()

    olga = site.olga.with_header("idempotency-key", each("k", "k".repeat(2_000)))
    expect complete(olga, path).status() == 200
    expect is_refused(complete(olga, path), 409, "not_approved")

    power_loss()
    start([])
    expect site.status_of(path) == "completed"
  })
}

test "a late repeat of a move doesn't undo a newer one" with scenarios {
  with_server(() => {
    site = open_at_seven()
    path = path_of(book(site, during("08:00", "09:00")))
    (first, second) = (during("10:00", "11:00"), during("14:00", "15:00"))
    expect move(pat_under(site, "m1"), path, first).status() == 200
    expect move(pat_under(site, "m2"), path, second).status() == 200
    signed = approve_for(site.ann, path, second)
    expect signed.text_at("status") == "scheduled" and signed.int_at("moves.size") == 2

    expect is_already_done(move(pat_under(site, "m1"), path, first))
    power_loss()
    start([])
    expect is_already_done(move(pat_under(site, "m1"), path, first))
    expect is_unchanged(site, signed)

    keyless = move(site.pat, path, first)
    expect keyless.text_at("status") == "pending" and keyless.int_at("moves.size") == 3
  })
}

// The windows are far enough ahead to outlast any test.
type Hour = Int where 10 <= it <= 12

fn in_april(hour: Hour) -> Text {
  window_json("2027-04-01T{hour}:00:00Z", "2027-04-01T{hour}:30:00Z")
}

type MoveKey = m1 | m2 | m3
type Step = send(MoveKey, Hour) | send_again(MoveKey) | send_keyless(Hour) | lose_power | wait_10h
type Steps = List<Step> where 6 <= it.size <= 20

data Sent { hour: Hour, age: Duration = 0s }

test "however moves are sent and sent again, each key's is made once in a day" (steps: Steps)
    with scenarios {
  with_server(() => {
    site = open_at_seven()
    path = path_of(book(site, in_april(10)))
    var used = Map<MoveKey, Sent>(), held: Hour = 10, move_count = 0
    for step in steps {
      (key, hour): (MoveKey?, Hour) = match step {
        :send(sent_key, sent_hour) => (sent_key, sent_hour)
        :send_again(sent_key) => (sent_key, used.get(sent_key)?.hour else 11)
        :send_keyless(sent_hour) => (none, sent_hour)
        :lose_power => {
          power_loss()
          start([])
          continue
        }
        :wait_10h => {
          move_clock(10h)
          for _, edit sent in used { sent.age += 10h }
          continue
        }
      }

      reply = move(key.map(it => pat_under(site, it.name)) else site.pat, path, in_april(hour))
      if key is some(known) and used.get(known) is some(first) and first.age < 24h {
        expect is_refused(
          reply,
          409,
          if first.hour == hour { "already_done" } else { "key_reused" },
        )
      } else {
        // Sending the window that it has isn't a move, but it uses the key.
        expect reply.status() == 200
        if key is some(new) { used[new] = Sent { hour } }
        if hour != held { move_count += 1 }
        held = hour
      }

      shown = site.ann.get(path)
      expect shown.text_at("starts_at") == "2027-04-01T{held}:00:00.000Z"
      expect shown.int_at("moves.size") == move_count
    }
  })
}

test "a repeat never shows an old status, whatever has become of the permit" with scenarios {
  with_server(() => {
    site = open_at_seven()
    (path, shorter) = (book_and_approve(site, during("07:00", "09:00")), during("07:00", "08:00"))
    expect move(pat_under(site, "k"), path, shorter).text_at("status") == "approved"
    match each(0..4) {
      0 => {}
      1 => _ = cancel(site.ann, path)
      2 => set_clock("08:30")
      else => _ = admin().put("/people/pat/roles", `{"roles":[]}`)
    }

    repeat = move(pat_under(site, "k"), path, shorter)
    expect is_already_done(repeat) and not repeat.contains("approved")
  })
}

test "a move's key follows a request's rules" with scenarios {
  with_server(() => {
    site = open_at_seven()
    p = book(Site { ..site, pat: pat_under(site, "asked") }, during("08:00", "09:00"))
    (path, later) = (path_of(p), during("10:00", "11:00"))
    expect is_refused(move(pat_under(site, "asked"), path, later), 409, "key_reused")

    // A move that's turned away leaves its key unused.
    (holder, pat) = (book(site, later), pat_under(site, each("k", "k".repeat(2_000))))
    expect is_booked_by(move(pat, path, later), holder) and is_unchanged(site, p)
    _ = cancel(site.pat, path_of(holder))
    expect move(pat, path, later).int_at("moves.size") == 1
    expect is_already_done(move(pat, path, later))
  })
}

test "a full disk refuses a new key, and still knows a used one" with scenarios {
  with_server(() => {
    site = open_at_seven()
    (path, later) = (path_of(book(site, during("08:00", "09:00"))), during("10:00", "11:00"))
    expect move(pat_under(site, "used"), path, later).status() == 200

    site.fill_disk()
    expect is_already_done(move(pat_under(site, "used"), path, later))
    expect is_refused(move(pat_under(site, "new"), path, later), 507, "full")
    expect move(site.pat, path, later).status() == 200
  })
}

test "of two moves and their repeats at once, each is made once" with scenarios {
  with_server(() => {
    site = open_at_seven()
    path = path_of(book(site, during("08:00", "09:00")))
    replies = simulate(only: [], () => tasks.map_index(4, i => {
      move(pat_under(site, "m{i % 2}"), path, in_april(10 + i % 2))
    }))

    expect replies.count(reply => reply.status() == 200) == 2
    expect replies.count(is_already_done) == 2 and site.ann.get(path).int_at("moves.size") == 2
  })
}

test "whatever fails, a move and its key are saved together" with scenarios {
  with_server(() => {
    site = open_at_seven()
    path = path_of(book(site, during("08:00", "09:00")))
    first = simulate(() => move(pat_under(site, "k"), path, in_april(10)))
    was_made = move(site.pat, path, in_april(11)).int_at("moves.size") == 2
    if first.end is :status(200) { expect was_made }

    repeat = move(pat_under(site, "k"), path, in_april(10))
    expect if was_made { is_already_done(repeat) } else { repeat.status() == 200 }
    expect site.ann.get(path).int_at("moves.size") == 2
  })
}
