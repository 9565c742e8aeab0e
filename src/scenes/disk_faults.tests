// Scenes about a disk that fails or is full. Those that begin with "whatever fails" run many times,
// with a crash, a power loss, a full disk or a failed sync at each write in turn. A call that was
// cut off has no status, so they match on how it ended.
import tasks
import server/scenarios { power_loss, start }
import ../capacity { Kilograms }
import ./helpers {
  admin, approve, at_hour, book, book_and_approve, cancel, during, heavy_kg, is_booked_by,
  is_refused, is_unchanged, move, open_at_seven, open_site, path_of, table_json, with_server,
}

test "whatever fails, an acknowledged request is kept and a retry doesn't save it twice"
    with scenarios {
  with_server(() => {
    site = open_site()
    for reply in simulate(() => tasks.map_index(2, key => site.ask_with_key(key))) {
      if reply.end is :status(201) { expect site.pat.get(path_of(reply)).body == reply.body }
    }

    for key in 0..2 { expect site.ask_with_key(key).status() == 201 }
    expect site.pat.get("/permits").int_at("permits.size") == 2
  })
}

test "whatever fails, an acknowledged approval, cancellation or table is kept" with scenarios {
  with_server(() => {
    site = open_site()
    wanted = path_of(book(site))
    unwanted = path_of(book(site, at_hour(14)))
    replies = simulate(() => [
      approve(site.ann, wanted),
      cancel(site.ann, unwanted),
      site.olga.put("{site.crane}/table", table_json(3_000)),
    ])

    if replies[0].end is :status(200) {
      expect site.pat.get(wanted).text_at("approvals.0.by") == "ann"
    }

    if replies[1].end is :status(200) { expect site.status_of(unwanted) == "canceled" }

    is_replaced = site.pat.get(site.crane).int_at("table.version") == 2
    if replies[2].end is :status(200) { expect is_replaced }
    expect is_replaced == (site.status_of(wanted) == "superseded")
  })
}

test "whatever fails, a move is made whole or not at all, and kept if acknowledged" with scenarios {
  with_server(() => {
    site = open_at_seven()
    signed = site.pat.get(book_and_approve(site, during("08:00", "09:00")))
    (path, later) = (path_of(signed), during("14:00", "15:00"))
    reply = simulate(() => move(site.pat, path, later))
    if reply.end is :status(200) { expect is_unchanged(site, reply) }

    is_moved = not is_unchanged(site, signed)
    expect is_booked_by(book(site, if is_moved { later } else { during("08:00", "09:00") }), signed)
    retried = move(site.pat, path, later)
    expect retried.int_at("moves.size") == 1 and retried.int_at("voided_approvals.size") == 1
  })
}

test "whatever fails, a token or a role that was taken away stays away" with scenarios {
  with_server(() => {
    site = open_site()
    path = path_of(book(site, object_kg: heavy_kg))
    replies = simulate(() => [
      admin().delete("/people/ann/token"),
      admin().put("/people/bo/roles", `{"roles":[]}`),
    ])

    if replies[0].end is :status(204) { expect approve(site.ann, path).status() == 401 }
    if replies[1].end is :status(200) {
      expect is_refused(approve(site.bo, path), 403, "missing_role")
    }
  })
}

fn longest_table_json(capacity_kg: Kilograms) -> Text {
  rows = List.filled_by(1_000, i => "\{\"radius_m\":{i},\"capacity_kg\":{capacity_kg}}")
  "\{\"rows\":[{rows.join(",")}],\"second_approver_percent\":80}"
}

test "on a full disk, a lift can still be canceled and a capacity lowered" with scenarios {
  with_server(() => {
    site = open_site()
    site.set_table(longest_table_json(10_000))
    first = path_of(book(site.with_other_crane()))
    second = path_of(book(site))
    for path in [first, second] { _ = approve(site.ann, path) }

    site.fill_disk()
    expect cancel(site.bo, first).status() == 200
    site.set_table(longest_table_json(3_000))

    power_loss()
    start([])
    expect site.status_of(first) == "canceled" and site.status_of(second) == "superseded"
  })
}

test "on a full disk, the admin can still take away a token or a role" with scenarios {
  with_server(() => {
    site = open_site()
    site.fill_disk()
    expect admin().delete("/people/ann/token").status() == 204
    expect admin().post("/people/pat/token", "").status() == 200
    expect admin().put("/people/bo/roles", `{"roles":[]}`).status() == 200

    power_loss()
    start([])
    expect site.ann.get("/me").status() == 401 and site.pat.get("/me").status() == 401
    expect site.bo.get("/me").json_at("roles") == "[]"
  })
}
