// These tests run the real server on a simulated network, disk and clock.
import server/scenarios { Reply, TestClient, anonymous, as_user, kill, start }

const admin_token = "the-admin-token-for-these-tests"

fn with_server(scene: fn()) {
  scenarios.run(main, settings: ["ADMIN_TOKEN={admin_token}"], scene)
}

fn holding(token: Str, name: Str) -> TestClient {
  as_user(name).with_header("authorization", "Bearer {token}")
}

fn admin() -> TestClient { holding(admin_token, "admin") }

fn is_refused(reply: Reply, status: Int, code: Str) -> Bool {
  reply.status() == status and reply.text_at("error") == code
}

test "the admin enrolls each name once" with scenarios {
  with_server(() => {
    ann = `{"name":"ann","roles":["approver","planner","approver"]}`
    expect anonymous().post("/people", ann).status() == 401
    expect holding("a-token-that-nobody-was-given", "eve").post("/people", ann).status() == 401

    enrolled = admin().post("/people", ann)
    expect enrolled.status() == 201 and enrolled.json_at("roles") == `["planner","approver"]`

    kill()
    start([])
    expect is_refused(admin().post("/people", ann), 409, "name_taken")
  })
}

test "a name has one spelling, and can't be the admin's" with scenarios {
  with_server(() => {
    for name in ["", "Ann", "ann ", "änn", "..", "a/b", admin_id, "a".repeat(65)] {
      expect admin().post("/people", "\{\"name\":\"{name}\",\"roles\":[]}").status() == 400
    }
  })
}
