// What the scenes in this folder share. Each scene runs the real server on a simulated network,
// disk and clock.
import json
import time
import server/scenarios { Reply, TestClient, as_user, checkpoint, move_clock }
import ../main { run_main }

pub const admin_token = "the-admin-token-for-these-tests"

pub fn with_server(scene: fn()) { run_main(admin_token, autostart: true, files: [], scene) }

// Puts the files of a store that an older build wrote on the disk. The scene starts the server.
pub fn with_old_store(old_store: [(Str, [u8])], scene: fn()) {
  paths = old_store.map(((name, _)) => "data/{name}")
  files = List.filled_by(paths.size, i => (paths[i][..], old_store[i].1))
  run_main(admin_token, autostart: false, files, scene)
}

pub fn holding(token: Str, name: Str) -> TestClient {
  as_user(name).with_header("authorization", "Bearer {token}")
}

pub fn admin() -> TestClient { holding(admin_token, "admin") }

pub fn enroll(name: Str, roles: List<Text>) -> TestClient {
  reply = admin().post("/people", json.object().put("name", name).put("roles", roles).finish())
  holding(reply.text_at("token"), name)
}

pub fn with_new_token(name: Str) -> TestClient {
  holding(admin().post("/people/{name}/token", "").text_at("token"), name)
}

pub fn is_refused(reply: Reply, status: Int, code: Str) -> Bool {
  reply.status() == status and reply.text_at("error") == code
}

pub fn is_refused_with(reply: Reply, status: Int, code: Str, message: Str) -> Bool {
  is_refused(reply, status, code) and reply.text_at("message") == message
}

// A time on the day that a scene starts, such as "08:00" or "07:59:59", as the server shows it.
pub fn today_at(clock: Str) -> Text {
  "2027-03-01T{clock}{if clock.size == 5 { ":00" } else { "" }}.000Z"
}

pub fn window_json(starts_at: Str, ends_at: Str) -> Text {
  "\"starts_at\":\"{starts_at}\",\"ends_at\":\"{ends_at}\""
}

pub fn during(from: Str, to: Str) -> Text { window_json(today_at(from), today_at(to)) }

// A scene starts just after 09:00.
pub fn this_morning() -> Text { during("09:00", "13:00") }

pub fn at_hour(hour: Int) -> Text { during("{hour}:00", "{hour}:30") }

pub fn set_clock(clock: Str) {
  wanted = time.parse(today_at(clock)) else panic("{clock} isn't a time")
  move_clock(wanted - Moment.from_ms(checkpoint().at))
}

// Its capacity is 10 t at 5 m, and `far_kg` at 20 m.
pub fn table_json(far_kg: Int = 4_000, percent: Int = 80) -> Text {
  rows = `[{"radius_m":20,"capacity_kg":FAR},{"radius_m":5,"capacity_kg":10000}]`
  "\{\"rows\":{rows.replace("FAR", "{far_kg}")},\"second_approver_percent\":{percent}}"
}

pub fn register(owner: TestClient, name: Str, chart: Str = table_json()) -> Reply {
  owner.post("/cranes", "\{\"name\":{json.quote(name)},\"table\":{chart}}")
}

// Pat is an approver as well as a planner. `crane` is the path of Olga's crane.
pub data Site { olga: TestClient, pat: TestClient, ann: TestClient, bo: TestClient, crane: Text }

pub fn open_site() -> Site {
  olga = enroll("olga", ["owner"])
  Site {
    olga,
    pat: enroll("pat", ["planner", "approver"]),
    ann: enroll("ann", ["approver"]),
    bo: enroll("bo", ["approver"]),
    crane: "/cranes/{register(olga, "Tower").text_at("id")}",
  }
}

pub fn open_at_seven() -> Site {
  set_clock("07:00")
  open_site()
}

// The same, but Pat is only a planner.
pub fn open_with_one_role_each() -> Site {
  site = open_at_seven()
  expect admin().put("/people/pat/roles", `{"roles":["planner"]}`).status() == 200
  site
}

// The same people, with a new crane of Olga's.
pub fn Site.with_other_crane(self) -> Site {
  Site { ..self, crane: "/cranes/{register(@olga, "Crawler").text_at("id")}" }
}

pub fn Site.set_table(self, chart: Str) {
  expect @olga.put("{@crane}/table", chart).status() == 200
}

// The store still has the room that it set aside. `set_disk_fault(:full)` would take that too.
pub fn Site.fill_disk(self) {
  scenarios.main_host().edit_disk(disk => { disk.free_bytes = 0 })
  expect is_refused(@ask(lift_json(1, window: at_hour(23))), 507, "full")
}

pub fn lift_json(
  object_kg: Int,
  rigging_kg: Int = 200,
  radius_m: Str = "12.5",
  window: Str = this_morning(),
) -> Text {
  "\{\"radius_m\":{radius_m},\"object_kg\":{object_kg},\"rigging_kg\":{rigging_kg},{window}}"
}

pub fn Site.ask(self, lift: Str) -> Reply { @pat.post("{@crane}/permits", lift) }

pub fn Site.ask_with_key(self, key: Int) -> Reply {
  @pat.with_header("idempotency-key", "key-{key}")
    .post("{@crane}/permits", lift_json(100, window: at_hour(14 + key)))
}

// What an object weighs. With its rigging, a light one needs one approver on `table_json()`, and a
// heavy one is exactly at the share, so it needs two.
const light_kg = 1_000
pub const heavy_kg = 3_000

// Pat requests a permit.
pub fn book(site: Site, window: Str = this_morning(), object_kg: Int = light_kg) -> Reply {
  site.ask(lift_json(object_kg, window: window))
}

// Returns the path of a light lift's permit, which Ann has approved.
pub fn book_and_approve(site: Site, window: Str = this_morning()) -> Text {
  path = path_of(book(site, window))
  expect approve(site.ann, path).status() == 200
  path
}

pub fn approve(client: TestClient, path: Str) -> Reply { client.post("{path}/approve", "") }

pub fn approve_for(client: TestClient, path: Str, window: Str) -> Reply {
  client.post("{path}/approve", "\{{window}}")
}

pub fn move(client: TestClient, path: Str, window: Str) -> Reply {
  client.post("{path}/move", "\{{window}}")
}

pub fn cancel(client: TestClient, path: Str) -> Reply { client.post("{path}/cancel", "") }

pub fn complete(client: TestClient, path: Str) -> Reply { client.post("{path}/complete", "") }

pub fn path_of(reply: Reply) -> Text { "/permits/{reply.text_at("id")}" }

pub fn paths_in(page: Reply) -> List<Text> {
  List.filled_by(page.int_at("permits.size"), i => "/permits/{page.text_at("permits.{i}.id")}")
}

pub fn Site.status_of(self, path: Str) -> Text { @pat.get(path).text_at("status") }

pub fn count_permits(site: Site) -> Int { site.pat.get("/permits").int_at("permits.size") }

pub fn bookings_of(site: Site) -> List<Text> { paths_in(site.ann.get("{site.crane}/schedule")) }

pub fn is_booked_by(reply: Reply, holder: Reply) -> Bool {
  is_refused(reply, 409, "crane_booked") and reply.text_at("message").contains(holder.text_at("id"))
}

// Whether a permit has this window, or the entry of it at a prefix such as "moves.0." does.
pub fn has_window(reply: Reply, from: Str, to: Str, prefix: Str = "") -> Bool {
  reply.text_at("{prefix}starts_at") == today_at(from)
    and reply.text_at("{prefix}ends_at") == today_at(to)
}

pub fn is_unchanged(site: Site, earlier: Reply) -> Bool {
  site.ann.get(path_of(earlier)).body == earlier.body
}
