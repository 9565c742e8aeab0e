// Runs the real server for the scenes in scenes/, and has the two tests that call every route.
import server/access_test { Customer }
import server/request_search
import server/scenarios
import ./scenes/helpers {
  admin, approve, approve_for, at_hour, cancel, complete, enroll, lift_json, move, path_of,
  register, table_json, with_server,
}

// Only this file can name `main`. A scene calls this through `with_server` or `with_old_store`.
pub fn run_main(token: Str, autostart: Bool, files: [(Str, [u8])], scene: fn()) {
  scenarios.run(main, autostart, settings: ["ADMIN_TOKEN={token}"], files, scene)
}

// A crew with one person in each role, whose set-up passes through each status but `expired`. The
// next two tests find the routes by themselves, including any that are added later.
fn set_up_crew(name: Str) -> Customer {
  owner = enroll("{name}-owner", ["owner"])
  planner = enroll("{name}-planner", ["planner"])
  approver = enroll("{name}-approver", ["approver"])
  all_rounder = enroll("{name}-all", ["owner", "planner", "approver"])
  leaver = enroll("{name}-leaver", ["owner", "planner", "approver"])
  _ = admin().delete("/people/{name}-leaver/token")

  crane = "/cranes/{register(owner, "{name} tower").text_at("id")}"
  _ = planner.post("{crane}/permits", lift_json(100))
  _ = owner.put("{crane}/table", table_json(5_000))
  _ = planner.post("{crane}/permits", lift_json(9_000))
  _ = cancel(planner, path_of(planner.post("{crane}/permits", lift_json(100))))
  done = path_of(planner.post("{crane}/permits", lift_json(100)))
  _ = approve(approver, done)
  _ = complete(planner, done)
  _ = approve(approver, path_of(planner.post("{crane}/permits", lift_json(100))))
  _ = approve(
    approver,
    path_of(planner.post("{crane}/permits", lift_json(100, window: at_hour(14)))),
  )
  _ = approve(
    approver,
    path_of(all_rounder.post("{crane}/permits", lift_json(4_500, window: at_hour(15)))),
  )
  slipped = path_of(planner.post("{crane}/permits", lift_json(4_500, window: at_hour(17))))
  _ = approve(approver, slipped)
  _ = move(planner, slipped, at_hour(16))
  _ = approve_for(all_rounder, slipped, at_hour(16))

  Customer {
    people: [all_rounder, owner, planner, approver],
    staff: [admin()],
    staff_only: ["/people/*"],
    refused: [
      (owner, "POST /cranes/:id/permits /permits/:id/approve /permits/:id/move"),
      (planner, "POST PUT /cranes /cranes/:id/table /permits/:id/approve"),
      (approver, "POST PUT /cranes/* /permits/:id/move"),
      (leaver, "/* except /healthz"),
    ],
  }
}

// Everyone on a site shares its cranes and permits, so this tests the roles and strangers.
test "each route refuses those who may not use it" with scenarios {
  set_time_limit(5m)
  access_test.run(with_server, set_up_crew, [:shared("/*")])
}

test "no sequence of requests breaks a rule or causes a panic" (seed: request_search.Seed)
    with scenarios {
  request_search.run(with_server, seed, set_up_crew)
}
