// These tests run the real server on a simulated network, disk and clock.
import tasks
import server/access_test { Customer }
import server/request_search
import server/scenarios { power_loss, start, stored_rows }
import ./capacity { Kilograms }
import ./scenes/helpers {
  admin, approve, approve_for, at_hour, book, cancel, complete, enroll, heavy_kg, is_refused,
  lift_json, move, open_site, path_of, register, table_json, with_new_token, with_old_store,
  with_server,
}

// Only this file can name `main`. A scene calls this through `with_server` or `with_old_store`.
pub fn run_main(token: Str, autostart: Bool, files: [(Str, [u8])], scene: fn()) {
  scenarios.run(main, autostart, settings: ["ADMIN_TOKEN={token}"], files, scene)
}

// The last build that told I from ı wrote this store.
const store_with_twins = embed "../test/before_dotless_i/data/"

test "cranes that were saved under names that now clash, or are blank, keep them" with scenarios {
  with_old_store(store_with_twins, () => {
    start([])
    olga = with_new_token("olga")
    cranes = olga.get("/cranes")
    expect cranes.int_at("cranes.size") == 3
    for i, name in ["Kırmızı vinç", "KIRMIZI VİNÇ", "\u{2800}"] {
      expect cranes.text_at("cranes.{i}.name") == name
      changed = olga.put("/cranes/{cranes.text_at("cranes.{i}.id")}/table", table_json(0))
      expect changed.text_at("name") == name
    }

    expect is_refused(register(olga, "Kirmizi vinç"), 409, "name_taken")
    expect register(olga, "Tower 1").status() == 201
  })
}

test "a repeated approval doesn't say that a superseded permit is approved" with scenarios {
  with_server(() => {
    site = open_site()
    path = path_of(book(site))
    ann = site.ann.with_header("idempotency-key", "k")
    expect approve(ann, path).text_at("status") == "approved"
    site.set_table(table_json(3_000))
    expect is_refused(approve(ann, path), 409, "already_approved")
  })
}

// The store turns a write away if it can't keep its key: one that's used, malformed, or one too
// many. A cancellation that keeps no key can't be refused for any of those.
test "a cancellation never depends on its Idempotency-Key, and doesn't keep it" with scenarios {
  with_server(() => {
    site = open_site()
    (first, second) = (path_of(book(site)), path_of(site.ask_with_key(1)))
    for path in [first, second] { _ = approve(site.ann, path) }

    kept = stored_rows("kit_keys_used").size
    pat = site.pat.with_header("idempotency-key", each("new", "key-1", "", "k".repeat(2_000)))
    for path in [first, second] {
      expect cancel(pat, path).status() == 200 and site.status_of(path) == "canceled"
    }

    expect kept == 1 and stored_rows("kit_keys_used").size == kept
  })
}

// These three run many times, with a crash, a power loss, a full disk or a failed sync at
// each write in turn. A call that was cut off has no status, so they match on how it ended.
test "whatever fails, an acknowledged request is kept and a retry doesn't save it twice"
    with scenarios {
  with_server(() => {
    site = open_site()
    for reply in simulate(() => tasks.map_index(2, key => site.ask_with_key(key))) {
      if reply.end is :status(201) { expect site.pat.get(path_of(reply)).body == reply.body }
    }

    for key in 0..2 { expect site.ask_with_key(key).status() == 201 }
    expect site.pat.get("/permits").int_at("permits.size") == 2
  })
}

test "whatever fails, an acknowledged approval, cancellation or table is kept" with scenarios {
  with_server(() => {
    site = open_site()
    wanted = path_of(book(site))
    unwanted = path_of(book(site, at_hour(14)))
    replies = simulate(() => [
      approve(site.ann, wanted),
      cancel(site.ann, unwanted),
      site.olga.put("{site.crane}/table", table_json(3_000)),
    ])

    if replies[0].end is :status(200) {
      expect site.pat.get(wanted).text_at("approvals.0.by") == "ann"
    }

    if replies[1].end is :status(200) { expect site.status_of(unwanted) == "canceled" }

    is_replaced = site.pat.get(site.crane).int_at("table.version") == 2
    if replies[2].end is :status(200) { expect is_replaced }
    expect is_replaced == (site.status_of(wanted) == "superseded")
  })
}

test "whatever fails, a token or a role that was taken away stays away" with scenarios {
  with_server(() => {
    site = open_site()
    path = path_of(book(site, object_kg: heavy_kg))
    replies = simulate(() => [
      admin().delete("/people/ann/token"),
      admin().put("/people/bo/roles", `{"roles":[]}`),
    ])

    if replies[0].end is :status(204) { expect approve(site.ann, path).status() == 401 }
    if replies[1].end is :status(200) {
      expect is_refused(approve(site.bo, path), 403, "missing_role")
    }
  })
}

fn longest_table_json(capacity_kg: Kilograms) -> Text {
  rows = List.filled_by(1_000, i => "\{\"radius_m\":{i},\"capacity_kg\":{capacity_kg}}")
  "\{\"rows\":[{rows.join(",")}],\"second_approver_percent\":80}"
}

test "on a full disk, a lift can still be canceled and a capacity lowered" with scenarios {
  with_server(() => {
    site = open_site()
    site.set_table(longest_table_json(10_000))
    first = path_of(book(site.with_other_crane()))
    second = path_of(book(site))
    for path in [first, second] { _ = approve(site.ann, path) }

    site.fill_disk()
    expect cancel(site.bo, first).status() == 200
    site.set_table(longest_table_json(3_000))

    power_loss()
    start([])
    expect site.status_of(first) == "canceled" and site.status_of(second) == "superseded"
  })
}

test "on a full disk, the admin can still take away a token or a role" with scenarios {
  with_server(() => {
    site = open_site()
    site.fill_disk()
    expect admin().delete("/people/ann/token").status() == 204
    expect admin().post("/people/pat/token", "").status() == 200
    expect admin().put("/people/bo/roles", `{"roles":[]}`).status() == 200

    power_loss()
    start([])
    expect site.ann.get("/me").status() == 401 and site.pat.get("/me").status() == 401
    expect site.bo.get("/me").json_at("roles") == "[]"
  })
}

// A crew with one person in each role, whose set-up passes through each status but `expired`. The
// next two tests find the routes by themselves, including any that are added later.
fn set_up_crew(name: Str) -> Customer {
  owner = enroll("{name}-owner", ["owner"])
  planner = enroll("{name}-planner", ["planner"])
  approver = enroll("{name}-approver", ["approver"])
  all_rounder = enroll("{name}-all", ["owner", "planner", "approver"])
  leaver = enroll("{name}-leaver", ["owner", "planner", "approver"])
  _ = admin().delete("/people/{name}-leaver/token")

  crane = "/cranes/{register(owner, "{name} tower").text_at("id")}"
  _ = planner.post("{crane}/permits", lift_json(100))
  _ = owner.put("{crane}/table", table_json(5_000))
  _ = planner.post("{crane}/permits", lift_json(9_000))
  _ = cancel(planner, path_of(planner.post("{crane}/permits", lift_json(100))))
  done = path_of(planner.post("{crane}/permits", lift_json(100)))
  _ = approve(approver, done)
  _ = complete(planner, done)
  _ = approve(approver, path_of(planner.post("{crane}/permits", lift_json(100))))
  _ = approve(
    approver,
    path_of(planner.post("{crane}/permits", lift_json(100, window: at_hour(14)))),
  )
  _ = approve(
    approver,
    path_of(all_rounder.post("{crane}/permits", lift_json(4_500, window: at_hour(15)))),
  )
  slipped = path_of(planner.post("{crane}/permits", lift_json(4_500, window: at_hour(17))))
  _ = approve(approver, slipped)
  _ = move(planner, slipped, at_hour(16))
  _ = approve_for(all_rounder, slipped, at_hour(16))

  Customer {
    people: [all_rounder, owner, planner, approver],
    staff: [admin()],
    staff_only: ["/people/*"],
    refused: [
      (owner, "POST /cranes/:id/permits /permits/:id/approve /permits/:id/move"),
      (planner, "POST PUT /cranes /cranes/:id/table /permits/:id/approve"),
      (approver, "POST PUT /cranes/* /permits/:id/move"),
      (leaver, "/* except /healthz"),
    ],
  }
}

// Everyone on a site shares its cranes and permits, so this tests the roles and strangers.
test "each route refuses those who may not use it" with scenarios {
  set_time_limit(5m)
  access_test.run(with_server, set_up_crew, [:shared("/*")])
}

test "no sequence of requests breaks a rule or causes a panic" (seed: request_search.Seed)
    with scenarios {
  request_search.run(with_server, seed, set_up_crew)
}
