// Scenes about what reaches the log, and that a token reaches neither the log nor the disk.
import server/scenarios {
  anonymous, checkpoint, count_writes_containing, fill_in_path, served_routes, wait,
}
import ../state { admin_id }
import ./helpers {
  admin, admin_token, approve, approve_for, at_hour, book, cancel, complete, enroll, heavy_kg,
  holding, is_refused, lift_json, move, open_site, path_of, register, table_json, this_morning,
  window_json, with_new_token, with_server,
}

test "the log names the person, crane or permit of each change that's saved" with scenarios {
  with_server(() => {
    site = open_site()
    since = checkpoint()
    path = path_of(book(site, object_kg: heavy_kg))
    _ = move(site.pat, path, at_hour(14))
    _ = approve_for(site.ann, path, at_hour(14))
    _ = cancel(site.ann, path)
    done = path_of(book(site))
    _ = approve(site.ann, done)
    _ = complete(site.ann, done)
    site.set_table(table_json(0))
    _ = admin().put("/people/ann/roles", `{"roles":[]}`)
    _ = with_new_token("bo")
    _ = admin().delete("/people/pat/token")

    (crane, permit) = (site.crane.trim_prefix("/cranes/"), path.trim_prefix("/permits/"))
    lines: List<Text> = [
      "saved a request for crane {crane}",
      "set the window of permit {permit}",
      "added an approval to permit {permit}",
      "canceled permit {permit}",
      "completed permit {done.trim_prefix("/permits/")}",
      "set the table of crane {crane}",
      "set the roles of ann",
      "replaced the token of bo",
      "revoked the token of pat",
    ]
    for line in lines { expect since.was_logged(line) }
  })
}

test "a token is shown once, and is never logged or saved" with scenarios {
  with_server(() => {
    since = checkpoint()
    keyed = admin().with_header("idempotency-key", "k")
    enrollment = `{"name":"cy","roles":["owner"]}`
    first = keyed.post("/people", enrollment).text_at("token")
    expect is_refused(keyed.post("/people", enrollment), 409, "already_done")
    expect register(holding(first, "cy"), "Goliath").status() == 201

    second = admin().post("/people/cy/token", "").text_at("token")
    expect register(holding(first, "cy"), "Titan").status() == 401
    expect approve(holding(second, "cy"), "/permits/unknown").status() == 403
    expect admin().get("/people").json_at("people")
      == `[{"name":"cy","roles":["owner"],"has_token":true}]`

    wait(10s)
    for token in [first, second, admin_token] {
      expect since.places_reached(token).is_empty() and count_writes_containing(token) == 0
    }

    // Those searches do find what's there.
    expect since.places_reached(admin_id) == [:log] and count_writes_containing("Goliath") > 0
  })
}

test "a token that the admin tries to revoke by its text isn't logged" with scenarios {
  with_server(() => {
    token = admin().post("/people", `{"name":"cy","roles":["approver"]}`).text_at("token")
    since = checkpoint()
    expect admin().delete("/people/{token}/token").status() == 404

    wait(10s)
    expect since.places_reached(token).is_empty()
  })
}

// It finds the routes by itself, including any that are added later.
test "no route logs or saves a token that's sent in the wrong place" with scenarios {
  with_server(() => {
    since = checkpoint()
    token = admin().post("/people", `{"name":"cy","roles":["approver"]}`).text_at("token")
    callers = [admin(), enroll("al", ["owner", "planner", "approver"]), anonymous()]
    bodies: List<Text> = [
      "",
      token,
      "\{\"{token}\":1}",
      "\{\"roles\":[\"{token}\"]}",
      `{"roles":[]}`,
      table_json(),
      lift_json(100),
      "\{{this_morning()}}",
      "\{{window_json(token, token)}}",
    ]

    expect served_routes().has(("DELETE", "/people/:name/token"))
    for (method, pattern) in served_routes() {
      for path in fill_in_path("{pattern}?from=:text", [token]) {
        for caller in callers {
          keyed = caller.with_header("idempotency-key", token)
          for body in bodies { expect keyed.call(method, path, body).status() < 500 }
        }
      }
    }

    wait(10s)
    expect since.places_reached(token).is_empty() and count_writes_containing(token) == 0
  })
}
