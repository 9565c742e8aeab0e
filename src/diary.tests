// Scenes about when a lift may go ahead. Those that are numbered are the cases of the ticket that
// gave each lift a window.
import server/scenarios { power_loss, start }
import ./scenes/helpers {
  Site, book, book_and_approve, cancel, complete, during, is_refused, open_at_seven, path_of,
  paths_in, reopen_at_seven, schedule_of, set_clock, table_json, with_old_store, with_server,
  without_empty_moves,
}

test "a retry under a key is answered, even once its window is over" with scenarios {
  with_server(() => {
    site = open_at_seven()
    keyed = Site { ..site, pat: site.pat.with_header("idempotency-key", "k") }
    first = book(keyed, during("08:00", "09:00"))
    set_clock("09:30")
    expect path_of(book(keyed, during("08:00", "09:00"))) == path_of(first)
  })
}

test "a completion ignores its Idempotency-Key, and works on a full disk" with scenarios {
  with_server(() => {
    site = open_at_seven()
    path = book_and_approve(site, during("07:00", "08:00"))
    site.fill_disk()

    olga = site.olga.with_header("idempotency-key", each("k", "k".repeat(2_000)))
    expect complete(olga, path).status() == 200
    expect is_refused(complete(olga, path), 409, "not_approved")

    power_loss()
    start([])
    expect site.status_of(path) == "completed"
  })
}

// The last build before there were windows wrote this store, and this is how it listed its permits,
// one of each status.
const old_store = embed "../test/before_windows/data/"
const old_permits: Str = embed "../test/before_windows/permits.json"

test "case 8: permits from before there were windows have ended, and stay as they are"
    with scenarios {
  with_old_store(old_store, () => {
    site = reopen_at_seven()
    pat = site.pat

    expected = old_permits
      .replace("\n", "")
      .replace(`"pending"`, `"expired"`)
      .replace(`"approved"`, `"expired"`)
    expect without_empty_moves(pat.get("/permits")) == expected
    expired = paths_in(pat.get("/permits?status=expired"))
    expect expired.size == 2 and schedule_of(site).is_empty()
    for path in expired { expect is_refused(cancel(pat, path), 409, "already_ended") }

    // The table is changed with or without a new permit on it.
    page = if each(true, false) {
      expect book(site, during("08:00", "09:00")).status() == 201
      "/permits?from={pat.get("/permits?limit=1").text_at("next")}"
    } else {
      "/permits"
    }

    site.set_table(table_json(percent: 75))
    start([])
    expect without_empty_moves(pat.get(page)) == expected
  })
}
