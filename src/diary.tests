// Scenes about when a lift may go ahead. Those that are numbered are the cases of the ticket that
// gave each lift a window.
import server/scenarios { start }
import ./scenes/helpers {
  book, cancel, during, is_refused, paths_in, reopen_at_seven, schedule_of, table_json,
  with_old_store, without_empty_moves,
}

// The last build before there were windows wrote this store, and this is how it listed its permits,
// one of each status.
const old_store = embed "../test/before_windows/data/"
const old_permits: Str = embed "../test/before_windows/permits.json"

test "case 8: permits from before there were windows have ended, and stay as they are"
    with scenarios {
  with_old_store(old_store, () => {
    site = reopen_at_seven()
    pat = site.pat

    expected = old_permits
      .replace("\n", "")
      .replace(`"pending"`, `"expired"`)
      .replace(`"approved"`, `"expired"`)
    expect without_empty_moves(pat.get("/permits")) == expected
    expired = paths_in(pat.get("/permits?status=expired"))
    expect expired.size == 2 and schedule_of(site).is_empty()
    for path in expired { expect is_refused(cancel(pat, path), 409, "already_ended") }

    // The table is changed with or without a new permit on it.
    page = if each(true, false) {
      expect book(site, during("08:00", "09:00")).status() == 201
      "/permits?from={pat.get("/permits?limit=1").text_at("next")}"
    } else {
      "/permits"
    }

    site.set_table(table_json(percent: 75))
    start([])
    expect without_empty_moves(pat.get(page)) == expected
  })
}
