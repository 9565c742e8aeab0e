// Scenes that start the server on a store that an older build wrote.
import server/scenarios { Reply, start }
import ./helpers {
  Site, book, cancel, during, enroll, has_window, is_refused, move, paths_in, register, bookings_of,
  set_clock, table_json, with_new_token, with_old_store,
}

// Starts the server on an old store, which has Olga, Pat, Ann and one crane, but not Bo.
fn reopen_at_seven() -> Site {
  set_clock("07:00")
  start([])
  (olga, pat, ann) = (with_new_token("olga"), with_new_token("pat"), with_new_token("ann"))
  crane = "/cranes/{pat.get("/cranes").text_at("cranes.0.id")}"
  Site { olga, pat, ann, bo: enroll("bo", ["approver"]), crane }
}

// Expects that no permit on a page has moved, and returns the page as an older build showed it.
fn without_empty_moves(page: Reply) -> Text {
  expect page.body.count(`,"moves":[]`) == page.int_at("permits.size")
  page.body.replace(`,"moves":[]`, "")
}

// The last build before there were windows wrote this store, and this is how it listed its permits,
// one of each status.
const store_before_windows = embed "../../test/before_windows/data/"
const permits_before_windows: Str = embed "../../test/before_windows/permits.json"

test "permits from before there were windows have ended, and stay as they are" with scenarios {
  with_old_store(store_before_windows, () => {
    site = reopen_at_seven()
    pat = site.pat

    expected = permits_before_windows
      .replace("\n", "")
      .replace(`"pending"`, `"expired"`)
      .replace(`"approved"`, `"expired"`)
    expect without_empty_moves(pat.get("/permits")) == expected
    expired = paths_in(pat.get("/permits?status=expired"))
    expect expired.size == 2 and bookings_of(site).is_empty()
    for path in expired { expect is_refused(cancel(pat, path), 409, "already_ended") }

    // The table is changed with or without a new permit on it.
    page = if each(true, false) {
      expect book(site, during("08:00", "09:00")).status() == 201
      "/permits?from={pat.get("/permits?limit=1").text_at("next")}"
    } else {
      "/permits"
    }

    site.set_table(table_json(percent: 75))
    start([])
    expect without_empty_moves(pat.get(page)) == expected
  })
}

// The last build before there were moves wrote this store, and this is how it listed its permits.
// One is pending, for 08:00 to 09:00, and one is scheduled, for 12:00 to 13:00.
const store_before_moves = embed "../../test/before_moves/data/"
const permits_before_moves: Str = embed "../../test/before_moves/permits.json"

test "permits from before there were moves are as they were, and can move" with scenarios {
  with_old_store(store_before_moves, () => {
    site = reopen_at_seven()
    expect without_empty_moves(site.pat.get("/permits")) == permits_before_moves.replace("\n", "")

    [pending, scheduled] = bookings_of(site) else panic("both are open")
    expect move(site.pat, pending, during("10:00", "11:00")).status() == 200

    // An old approval was for the window that was requested.
    expect move(site.pat, scheduled, during("12:15", "12:45")).text_at("status") == "scheduled"
    start([])
    expect move(site.pat, scheduled, during("12:00", "13:00")).text_at("status") == "scheduled"
    slipped = move(site.pat, scheduled, during("12:30", "13:30"))
    expect slipped.text_at("status") == "pending"
    expect has_window(slipped, "12:00", "13:00", "voided_approvals.0.")
  })
}

// The last build that told I from ı wrote this store.
const store_with_twins = embed "../../test/before_dotless_i/data/"

test "cranes that were saved under names that now clash, or are blank, keep them" with scenarios {
  with_old_store(store_with_twins, () => {
    start([])
    olga = with_new_token("olga")
    cranes = olga.get("/cranes")
    expect cranes.int_at("cranes.size") == 3
    for i, name in ["Kırmızı vinç", "KIRMIZI VİNÇ", "\u{2800}"] {
      expect cranes.text_at("cranes.{i}.name") == name
      changed = olga.put("/cranes/{cranes.text_at("cranes.{i}.id")}/table", table_json(0))
      expect changed.text_at("name") == name
    }

    expect is_refused(register(olga, "Kirmizi vinç"), 409, "name_taken")
    expect register(olga, "Tower 1").status() == 201
  })
}
