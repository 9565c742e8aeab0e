// Scenes about what a permit shows, and how permits are listed.
import server/scenarios { move_clock, power_loss, start }
import ./helpers {
  Site, approve, at_hour, book, book_and_approve, cancel, during, heavy_kg, lift_json,
  open_at_seven, open_site, open_with_one_role_each, path_of, paths_in, register, table_json,
  window_json, with_server,
}

// No two of its numbers are the same, so none could be shown in another's place.
test "a permit shows all that was asked and signed, and when" with scenarios {
  with_server(() => {
    site = open_site()
    site.set_table(table_json(4_100, 75))
    asked = site.ask(lift_json(3_000, 250, "12.345"))
    expect asked.is_time_near("requested.at", 0s)

    path = path_of(asked)
    move_clock(1h)
    first = approve(site.ann, path)
    expect first.is_time_near("approvals.0.at", 0s)

    move_clock(1h)
    second = approve(site.bo, path)
    expect second.is_time_near("approvals.1.at", 0s)

    move_clock(1h)
    canceled = cancel(site.olga, path)
    expect canceled.is_time_near("canceled.at", 0s)

    whole = """
      \{"id":{asked.json_at("id")},"status":"canceled","verdict":"needs_two_approvers",
      "crane_id":"{site.crane.trim_prefix("/cranes/")}",
      "starts_at":"2027-03-01T09:00:00.000Z","ends_at":"2027-03-01T13:00:00.000Z",
      "radius_m":12.345,"object_kg":3000,"rigging_kg":250,"load_kg":3250,
      "table_version":2,"capacity_kg":4100,"second_approver_percent":75,
      "requested":\{"by":"pat","at":{asked.json_at("requested.at")}},
      "approvals_needed":2,
      "approvals":[\{"by":"ann","at":{first.json_at("approvals.0.at")}},
      \{"by":"bo","at":{second.json_at("approvals.1.at")}}],
      "moves":[],
      "canceled":\{"by":"olga","at":{canceled.json_at("canceled.at")}}}
      """.replace("\n", "")
    expect canceled.body == whole

    // It goes on showing the table that it was checked against.
    site.set_table(table_json(5_000, 90))
    power_loss()
    start([])
    expect site.ann.get(path).body == whole
    expect site.ann.get("/permits").json_at("permits.0") == whole
  })
}

test "a window is shown in UTC, to the microsecond" with scenarios {
  with_server(() => {
    site = open_at_seven()
    reply = book(site, window_json("2027-03-01T09:00:00+01:00", "2027-03-01t10:00:00.123456789z"))
    expect reply.text_at("starts_at") == "2027-03-01T08:00:00.000Z"
    expect reply.text_at("ends_at") == "2027-03-01T10:00:00.123456Z"
  })
}

test "no cache may keep a permit's status" with scenarios {
  with_server(() => {
    site = open_site()
    for path in [path_of(book(site)), "/permits", "{site.crane}/schedule"] {
      expect site.pat.get(path).header("cache-control") == "no-store"
    }
  })
}

test "permits are listed newest first, by crane and by status" with scenarios {
  with_server(() => {
    site = open_site()
    first = path_of(book(site))
    second = path_of(book(site, at_hour(14), heavy_kg))
    other = register(site.olga, "Crawler").text_at("id")
    third = path_of(site.pat.post("/cranes/{other}/permits", lift_json(1)))
    _ = approve(site.ann, first)

    page = site.ann.get("/permits?limit=2")
    expect paths_in(page) == [third, second]
    expect paths_in(site.ann.get("/permits?from={page.text_at("next")}")) == [first]
    expect paths_in(site.ann.get("/permits?status=pending")) == [third, second]
    expect paths_in(site.ann.get("/permits?status=approved")) == [first]
    expect paths_in(site.ann.get("/permits?crane_id={other}")) == [third]
    expect paths_in(site.ann.get("/permits?crane_id={other}&status=approved")).is_empty()
    expect site.ann.get("/permits?status=granted").status() == 400

    site.set_table(table_json(3_000))
    expect paths_in(site.ann.get("/permits?status=approved")).is_empty()
    expect paths_in(site.ann.get("/permits?status=superseded")) == [second, first]
  })
}

test "a crane's permits come in pages, by status too, and so do the cranes" with scenarios {
  with_server(() => {
    site = open_with_one_role_each()
    (b, c) = (register(site.olga, "B").text_at("id"), register(site.olga, "C").text_at("id"))
    p = path_of(book(site, during("08:00", "09:00")))
    expect book(Site { ..site, crane: "/cranes/{b}" }, during("08:00", "09:00")).status() == 201
    r = book_and_approve(site, during("09:00", "10:00"))
    s = path_of(book(site, during("10:00", "11:00")))

    a = site.crane.trim_prefix("/cranes/")
    searches: List<(Str, List<Text>)> = [("limit=2", [s, r]), ("status=pending&limit=1", [s])]
    for (query, on_first) in searches {
      list = "/permits?crane_id={a}&{query}"
      first = site.pat.get(list)
      expect paths_in(first) == on_first
      expect paths_in(site.pat.get("{list}&from={first.text_at("next")}")) == [p]
    }

    unknown = site.pat.get("/permits?crane_id=unknown")
    expect unknown.status() == 200 and paths_in(unknown).is_empty()

    cranes = site.pat.get("/cranes?limit=2")
    expect cranes.int_at("cranes.size") == 2
    expect cranes.text_at("cranes.0.id") == a and cranes.text_at("cranes.1.id") == b
    rest = site.pat.get("/cranes?limit=2&from={cranes.text_at("next")}")
    expect rest.int_at("cranes.size") == 1 and rest.text_at("cranes.0.id") == c
  })
}
