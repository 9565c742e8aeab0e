// Scenes about entering a crane and replacing its table, and what a new table does to its permits.
import tasks
import server/scenarios { anonymous, start, stored_rows }
import ./helpers {
  admin, approve, at_hour, book, book_and_approve, during, enroll, heavy_kg, is_refused, lift_json,
  move, open_at_seven, open_site, path_of, paths_in, register, bookings_of, set_clock, table_json,
  with_server,
}

test "an owner enters a crane, and everyone on the site can read its table" with scenarios {
  with_server(() => {
    (olga, pat) = (enroll("olga", ["owner"]), enroll("pat", ["planner", "approver"]))
    expect is_refused(register(pat, "Tower"), 403, "missing_role")
    expect is_refused(register(admin(), "Tower"), 403, "missing_role")

    id = register(olga, "Tower").text_at("id")
    expect is_refused(register(olga, " tower"), 409, "name_taken")
    expect pat.get("/cranes").json_at("cranes")
      == "[\{\"id\":\"{id}\",\"name\":\"Tower\",\"owner\":\"olga\"}]"
    rows = `[{"radius_m":5.000,"capacity_kg":10000},{"radius_m":20.000,"capacity_kg":4000}]`
    chart = "\{\"version\":1,\"second_approver_percent\":80,\"rows\":{rows}}"
    expect pat.get("/cranes/{id}").body
      == "\{\"id\":\"{id}\",\"name\":\"Tower\",\"owner\":\"olga\",\"table\":{chart}}"
    expect anonymous().get("/cranes/{id}").status() == 401
    expect pat.get("/cranes/unknown").status() == 404
  })
}

test "only its owner replaces a table, and the same table keeps its version" with scenarios {
  with_server(() => {
    (olga, otto) = (enroll("olga", ["owner"]), enroll("otto", ["owner"]))
    path = "/cranes/{register(olga, "Tower").text_at("id")}/table"
    expect is_refused(otto.put(path, table_json(9_000)), 403, "not_owner")
    expect olga.put(path, table_json()).int_at("table.version") == 1
    expect olga.put(path, table_json(3_000)).int_at("table.version") == 2
    expect olga.put(path, table_json(3_000, 75)).int_at("table.version") == 3

    _ = admin().put("/people/olga/roles", `{"roles":[]}`)
    expect is_refused(olga.put(path, table_json()), 403, "missing_role")
  })
}

test "a table that makes no sense is refused" with scenarios {
  with_server(() => {
    olga = enroll("olga", ["owner"])
    repeated = table_json().replace(`"radius_m":20`, `"radius_m":5.0`)
    expect is_refused(register(olga, "Tower", repeated), 400, "repeated_radius")

    charts: List<Text> = [
      table_json(far_kg: -1),
      table_json(percent: 101),
      table_json(percent: -1),
      table_json().replace(`"radius_m":20`, `"radius_m":-20`),
      `{"rows":[],"second_approver_percent":80}`,
      `{"rows":[{"radius_m":5,"capacity_kg":1}]}`,
    ]
    for chart in charts { expect register(olga, "Tower", chart).status() == 400 }

    expect register(olga, " ").status() == 400
    expect olga.get("/cranes").int_at("cranes.size") == 0
  })
}

test "a request after a table's change is checked against the new table" with scenarios {
  with_server(() => {
    site = open_site()
    site.set_table(table_json(3_000, 50))
    expect site.ask(lift_json(2_999)).text_at("verdict") == "overweight"

    path = path_of(site.ask(lift_json(1_300)))
    expect approve(site.ann, path).text_at("status") == "pending"
    expect approve(site.bo, path).text_at("status") == "approved"
  })
}

test "a new table supersedes its crane's pending and approved permits, for good" with scenarios {
  with_server(() => {
    site = open_site()
    pending = path_of(book(site, at_hour(14), heavy_kg))
    approved = path_of(book(site, object_kg: heavy_kg - 1))
    refused = path_of(site.ask(lift_json(9_000)))
    other = register(site.olga, "Crawler").text_at("id")
    elsewhere = path_of(site.pat.post("/cranes/{other}/permits", lift_json(1)))
    for path in [pending, approved, elsewhere] { _ = approve(site.ann, path) }

    site.set_table(table_json())  // This one is the same, so it ends nothing.
    expect site.status_of(approved) == "approved"

    // Going back to the first table doesn't bring its permits back.
    for chart in [
      each(table_json(3_000), table_json(5_000), table_json(percent: 50)),
      table_json(),
    ] {
      site.set_table(chart)
      expect site.status_of(pending) == "superseded" and site.status_of(approved) == "superseded"
      expect is_refused(approve(site.bo, pending), 409, "not_pending")
    }

    expect site.status_of(refused) == "refused" and site.status_of(elsewhere) == "approved"
    record = site.pat.get(approved)
    expect record.text_at("approvals.0.by") == "ann" and record.int_at("table_version") == 1
  })
}

test "nothing that races with a lower table is left standing" with scenarios {
  with_server(() => {
    site = open_site()
    path = path_of(book(site, object_kg: heavy_kg - 1))
    replies = simulate(only: [], () => tasks.map_index(3, i => match i {
      0 => site.ask(lift_json(2_999, window: at_hour(14)))
      1 => approve(site.ann, path)
      else => site.olga.put("{site.crane}/table", table_json(3_000))
    }))

    expect site.status_of(path) == "superseded"
    expect site.pat.get(path).int_at("approvals.size")
      == (if replies[1].status() == 200 { 1 } else { 0 })

    was_first = replies[0].int_at("table_version") == 1
    expect site.status_of(path_of(replies[0])) == (if was_first { "superseded" } else { "refused" })
  })
}

test "of its window's end and a new table, the first ends a permit" with scenarios {
  with_server(() => {
    site = open_at_seven()
    x = book_and_approve(site, during("08:00", "09:00"))
    y = book_and_approve(site, during("10:00", "11:00"))
    set_clock("09:30")
    site.set_table(table_json(percent: 75))
    expect site.status_of(x) == "expired" and site.status_of(y) == "superseded"
    expect bookings_of(site).is_empty()

    set_clock("12:00")
    site.set_table(table_json(percent: 80))
    start([])
    expect site.status_of(x) == "expired" and site.status_of(y) == "superseded"
    expect paths_in(site.pat.get("/permits?status=expired")) == [x]
  })
}

test "a new table supersedes a permit by the window that it has now" with scenarios {
  with_server(() => {
    site = open_at_seven()
    early = path_of(book(site, during("12:00", "13:00")))
    late = path_of(book(site, during("08:00", "09:00")))
    _ = move(site.pat, late, during("14:00", "15:00"))
    _ = move(site.pat, early, during("08:00", "09:00"))

    set_clock("10:00")
    site.set_table(table_json(percent: 75))
    expect site.status_of(early) == "expired" and site.status_of(late) == "superseded"
  })
}

test "changes of a table that end no permit don't pile up in the store" with scenarios {
  with_server(() => {
    site = open_at_seven()
    _ = book(site, during("08:00", "09:00"))
    for percent in 70..75 { site.set_table(table_json(percent: percent)) }
    expect stored_rows("replaced_at").size == 1
  })
}
