// Scenes about enrolling people, and their roles and tokens.
import server/scenarios { anonymous, kill, start }
import server/two_worlds
import ../state { admin_id }
import ./helpers {
  admin, approve, book, enroll, heavy_kg, holding, is_refused, open_site, open_with_one_role_each,
  path_of, table_json, with_new_token, with_server,
}

test "the admin enrolls each name once" with scenarios {
  with_server(() => {
    ann = `{"name":"ann","roles":["approver","planner","approver"]}`
    expect anonymous().post("/people", ann).status() == 401
    expect holding("a-token-that-nobody-was-given", "eve").post("/people", ann).status() == 401

    enrolled = admin().post("/people", ann)
    expect enrolled.status() == 201 and enrolled.json_at("roles") == `["planner","approver"]`

    kill()
    start([])
    expect is_refused(admin().post("/people", ann), 409, "name_taken")
  })
}

test "someone who is enrolled with no roles has none" with scenarios {
  with_server(() => { expect enroll("cy", []).get("/me").json_at("roles") == "[]" })
}

test "a name has one spelling, and can't be the admin's" with scenarios {
  with_server(() => {
    for name in ["", "Ann", "ann ", "änn", "..", "a/b", admin_id, "a".repeat(65)] {
      expect admin().post("/people", "\{\"name\":\"{name}\",\"roles\":[]}").status() == 400
    }
  })
}

test "a token works until it's replaced or revoked" with scenarios {
  with_server(() => {
    ann = enroll("ann", ["planner"])
    expect ann.get("/me").body == `{"name":"ann","roles":["planner"],"has_token":true}`

    renewed = with_new_token("ann")
    expect ann.get("/me").status() == 401
    expect renewed.get("/me").text_at("name") == "ann"

    expect admin().delete("/people/ann/token").status() == 204
    kill()
    start([])
    expect renewed.get("/me").status() == 401
    expect admin().delete("/people/nobody/token").status() == 404
  })
}

test "only the admin manages people" with scenarios {
  with_server(() => {
    ann = enroll("ann", ["owner", "planner", "approver"])
    bo = enroll("bo", ["planner"])
    expect ann.get("/people").status() == 403
    expect ann.post("/people", `{"name":"ann2","roles":["approver"]}`).status() == 403
    expect ann.post("/people/bo/token", "").status() == 403
    expect ann.delete("/people/bo/token").status() == 403
    expect bo.put("/people/bo/roles", `{"roles":["approver"]}`).status() == 403

    expect admin().put("/people/bo/roles", `{"roles":["owner"]}`).status() == 200
    expect bo.get("/me").json_at("roles") == `["owner"]`

    first = admin().get("/people?limit=1")
    expect first.json_at("people.0") == ann.get("/me").body
    expect admin().get("/people?from={first.text_at("next")}").text_at("people.0.name") == "bo"
  })
}

test "the admin gets 404 for a name that nobody has, and isn't a person either" with scenarios {
  with_server(() => {
    _ = open_with_one_role_each()
    expect admin().put("/people/nobody/roles", `{"roles":["owner"]}`).status() == 404
    expect admin().post("/people/nobody/token", "").status() == 404
    expect admin().get("/me").status() == 404
  })
}

test "only the admin can tell who else is enrolled" with scenarios {
  two_worlds.run(with_server, worlds => {
    site = open_site()
    _ = approve(site.ann, path_of(book(site, object_kg: heavy_kg)))
    otto = enroll("otto", ["owner"])
    _ = worlds.secretly(
      owner: admin(),
      outsiders: [site.olga, otto, site.pat, site.bo, anonymous()],
      () => admin().post("/people", `{"name":"cy","roles":["owner","planner","approver"]}`),
    )

    expect is_refused(otto.put("{site.crane}/table", table_json()), 403, "not_owner")
  })
}
