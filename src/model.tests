// Runs generated actions on the real server and on a plain model of SPEC.md and NOTES.md, and
// compares them after each one. The model shares no code with the server. It leaves rows unsorted,
// and stores each permit's status, which the server works out.
import json { Json }
import server/scenarios { Reply, TestClient, move_clock, power_loss, start }
import ./scenes/helpers {
  admin, approve, cancel, complete, enroll, is_refused, move, register, window_json, with_new_token,
  with_server,
}

// There are few of everything, so that actions meet and loads land on the limits.
type Who = olga | otto | pat | ann
type Which = tower | crawler
type Radius = Int where 0 <= it <= 5
type Weight = Int where 0 <= it <= 4
type Capacity = Int where 0 <= it <= 10

table Share | percent: Int {
  always    | 0
  half      | 50
  most      | 80
  at_limit  | 100
}

data Row is Json { radius_m: Radius, capacity_kg: Capacity }
data Rows { first: Row, second: Row?, third: Row? }
data Roles { owner: Bool, planner: Bool, approver: Bool }
data Lift is Json { radius_m: Radius, object_kg: Weight, rigging_kg: Weight }

// Windows begin and end on the hour, and the clock stays just past it. `from` counts from this
// hour.
type Offset = Int where -1 <= it <= 3
type Length = Int where 0 <= it <= 3
data Hours { from: Offset, length: Length }

fn time_at(hour: Int) -> Text {
  "2027-03-0{1 + hour / 24}T{(hour % 24).zero_pad(2)}:00:00.000Z"
}

// A permit is picked by how many are newer.
type Age = Int where 0 <= it <= 2

// What an approver names: nothing, the permit's window, one that it had before its last move or
// when it was requested, or any other.
type Naming = nothing | current | previous | requested | other(Hours)

type Action =
  | ask(Who, Which, Lift, Hours)
  | move(Who, Age, Hours)
  | move_own(Age, Hours)
  | repeat_move(Age)
  | approve(Who, Age, Naming)
  | cancel(Who, Age)
  | complete(Who, Age)
  | set_table(Who, Which, Rows, Share)
  | resend_table(Which)
  | set_roles(Who, Roles)
  | revoke_token(Who)
  | replace_token(Who)
  | lose_power
  | next_hour

type Actions = List<Action> where 8 <= it.size <= 24

data Person { client: TestClient, roles: Roles, has_token: Bool = true }
data Crane { id: Text, owner: Who, rows: List<Row>, percent: Int, version: Int = 1 }

// Who moved a permit from these hours, or approved it for them.
data Entry { by: Who, starts: Int, ends: Int }

data Permit {
  id: Text,
  crane: Which,
  lift: Lift,
  starts: Int,
  ends: Int,
  by: Who,
  table_version: Int,
  capacity_kg: Int?,
  percent: Int,
  needed: Int,
  status: Text,
  approvals: List<Entry> = [],
  voided: List<Entry> = [],
  moves: List<Entry> = [],
  canceled_by: Who? = none,
  completed_by: Who? = none,
}

fn Permit.is_open(self) -> Bool { @status is "pending" | "scheduled" | "approved" }

// This is only for an open permit.
fn Permit.update_status(edit self, hour: Int) {
  @status = if @approvals.size < @needed {
    "pending"
  } else if @starts <= hour {
    "approved"
  } else {
    "scheduled"
  }
}

fn Crane.capacity_at(self, radius_m: Int) -> Int? {
  inner = try @rows.filter(row => row.radius_m <= radius_m).max_by(row => row.radius_m)
  outer = try @rows.filter(row => row.radius_m >= radius_m).min_by(row => row.radius_m)
  min(inner.capacity_kg, outer.capacity_kg)
}

fn Rows.list(self) -> List<Row> { [some(@first), @second, @third].filter_map(row => row) }

fn table_json(rows: [Row], percent: Int) -> Text {
  "\{\"rows\":{json.encode(copy rows)},\"second_approver_percent\":{percent}}"
}

// A move that got 200. Its key is its place in the Desk's list of them.
data SentMove { by: Who, path: Text, body: Text }

// Each action sends one request, follows it in the model, and expects the model's status code.
data Desk {
  people: List<Person>,
  cranes: List<Crane>,
  permits: List<Permit> = [],
  sent_moves: List<SentMove> = [],
  hour: Int = 9,
}

fn Desk.holders(self, which: Which, starts: Int, ends: Int) -> List<Permit> {
  @permits.filter(held => {
    held.crane == which and held.is_open() and max(starts, held.starts) < min(ends, held.ends)
  })
}

fn Desk.ask(edit self, who: Who, which: Which, lift: Lift, hours: Hours) {
  (person, crane) = (@people[Int(who)], @cranes[Int(which)])
  (starts, ends) = (@hour + hours.from, @hour + hours.from + hours.length)
  body = json.encode(lift).replace("}", ",{window_json(time_at(starts), time_at(ends))}}")
  reply = person.client.post("/cranes/{crane.id}/permits", body)
  if not person.has_token { return expect_status(reply, 401) }
  if lift.object_kg == 0 or ends <= starts or ends <= @hour { return expect_status(reply, 400) }
  if not person.roles.planner { return expect_status(reply, 403) }

  load = lift.object_kg + lift.rigging_kg
  capacity_kg = crane.capacity_at(lift.radius_m)
  limit = capacity_kg else 0
  clashes = @holders(which, starts, ends)
  if load <= limit and clashes.min_by(held => held.starts) is some(first) {
    expect reply.text_at("error") == "crane_booked" and reply.text_at("message").contains(first.id)
    return expect_status(reply, 409)
  }

  expect_status(reply, 201)
  @permits.push(Permit {
    id: reply.text_at("id"),
    crane: which,
    lift,
    starts,
    ends,
    by: who,
    table_version: crane.version,
    capacity_kg,
    percent: crane.percent,
    needed: if load * 100 < limit * crane.percent { 1 } else { 2 },
    status: if load <= limit { "pending" } else { "refused" },
  })
}

fn Desk.send_move(self, sent: SentMove, key: Int) -> Reply {
  @people[Int(sent.by)].client.with_header("idempotency-key", "{key}").post(sent.path, sent.body)
}

// A test has too few actions for a day to pass.
fn Desk.repeat_move(self, age: Age) {
  key = @sent_moves.size - 1 - age
  sent = @sent_moves.get(key) else return
  reply = @send_move(sent, key)
  if not @people[Int(sent.by)].has_token { return expect_status(reply, 401) }
  expect_conflict(reply, "already_done")
}

fn Desk.move(edit self, who: Who, age: Age, hours: Hours) {
  person = @people[Int(who)]
  var permit = @permits[@permits.size - 1 - age]
  (starts, ends) = (@hour + hours.from, @hour + hours.from + hours.length)
  body = "\{{window_json(time_at(starts), time_at(ends))}}"
  sent = SentMove { by: who, path: "/permits/{permit.id}/move", body }
  reply = @send_move(sent, key: @sent_moves.size)
  if reply.status() == 200 { @sent_moves.push(sent) }
  if not person.has_token { return expect_status(reply, 401) }
  if ends <= starts or ends <= @hour { return expect_status(reply, 400) }
  if not person.roles.planner or who != permit.by { return expect_status(reply, 403) }
  if not permit.is_open() { return expect_conflict(reply, "already_ended") }
  if starts == permit.starts and ends == permit.ends { return expect_status(reply, 200) }
  if permit.moves.size == 20 { return expect_conflict(reply, "too_many_moves") }

  clashes = @holders(permit.crane, starts, ends).filter(held => held.id != permit.id)
  if clashes.min_by(held => held.starts) is some(first) {
    expect reply.text_at("message").contains(first.id)
    return expect_conflict(reply, "crane_booked")
  }

  expect_status(reply, 200)
  permit.moves.push(Entry { by: who, starts: permit.starts, ends: permit.ends })
  permit.starts = starts
  permit.ends = ends
  for approval in replace(edit permit.approvals, []) {
    if every hour in starts..ends { approval.starts <= hour < approval.ends } {
      permit.approvals.push(approval)
    } else {
      permit.voided.push(approval)
    }
  }

  permit.update_status(@hour)
  @permits[@permits.size - 1 - age] = permit
}

fn Desk.approve(edit self, who: Who, age: Age, naming: Naming) {
  person = @people[Int(who)]
  edit permit = @permits[@permits.size - 1 - age]
  current = Entry { by: who, starts: permit.starts, ends: permit.ends }
  named: Entry? = match naming {
    :nothing => none
    :current => current
    :previous => permit.moves.last() else current
    :requested => permit.moves.first() else current
    :other(hours) => Entry {
      by: who,
      starts: @hour + hours.from,
      ends: @hour + hours.from + hours.length,
    }
  }

  body = named.map(it => "\{{window_json(time_at(it.starts), time_at(it.ends))}}") else ""
  reply = person.client.post("/permits/{permit.id}/approve", body)
  if not person.has_token { return expect_status(reply, 401) }
  if not person.roles.approver or who == permit.by { return expect_status(reply, 403) }
  if permit.approvals.any(it => it.by == who) { return expect_conflict(reply, "already_approved") }
  if permit.status != "pending" { return expect_conflict(reply, "not_pending") }

  is_meant = named.map(it => it.starts == permit.starts and it.ends == permit.ends)
    else permit.moves.is_empty()
  if not is_meant { return expect_conflict(reply, "window_changed") }

  expect_status(reply, 200)
  permit.approvals.push(current)
  permit.update_status(@hour)
}

fn Desk.next_hour(edit self) {
  move_clock(1h)
  @hour += 1
  for edit permit in @permits {
    if permit.status == "scheduled" and permit.starts == @hour { permit.status = "approved" }
    if permit.is_open() and permit.ends == @hour { permit.status = "expired" }
  }
}

fn Desk.cancel(edit self, who: Who, age: Age) {
  person = @people[Int(who)]
  edit permit = @permits[@permits.size - 1 - age]
  reply = person.client.post("/permits/{permit.id}/cancel", "")
  owns_crane = person.roles.owner and @cranes[Int(permit.crane)].owner == who
  if not person.has_token { return expect_status(reply, 401) }
  if not (who == permit.by or person.roles.approver or owns_crane) {
    return expect_status(reply, 403)
  }

  if not permit.is_open() { return expect_status(reply, 409) }

  expect_status(reply, 200)
  permit.status = "canceled"
  permit.canceled_by = who
}

fn Desk.complete(edit self, who: Who, age: Age) {
  person = @people[Int(who)]
  edit permit = @permits[@permits.size - 1 - age]
  reply = person.client.post("/permits/{permit.id}/complete", "")
  owns_crane = person.roles.owner and @cranes[Int(permit.crane)].owner == who
  if not person.has_token { return expect_status(reply, 401) }
  if not (who == permit.by or person.roles.approver or owns_crane) {
    return expect_status(reply, 403)
  }

  if permit.status != "approved" { return expect_status(reply, 409) }

  expect_status(reply, 200)
  permit.status = "completed"
  permit.completed_by = who
}

fn Desk.set_table(edit self, who: Who, which: Which, rows: [Row], percent: Int) {
  person = @people[Int(who)]
  edit crane = @cranes[Int(which)]
  reply = person.client.put("/cranes/{crane.id}/table", table_json(rows, percent))
  repeats_radius = rows.any(row => rows.count(other => other.radius_m == row.radius_m) > 1)
  if not person.has_token { return expect_status(reply, 401) }
  if repeats_radius { return expect_status(reply, 400) }
  if not person.roles.owner or who != crane.owner { return expect_status(reply, 403) }

  expect_status(reply, 200)
  if percent == crane.percent
      and rows.size == crane.rows.size
      and rows.all(row => crane.rows.has(row)) {
    return
  }

  crane.rows = copy rows
  crane.percent = percent
  crane.version += 1
  for edit permit in @permits {
    if permit.crane == which and permit.is_open() { permit.status = "superseded" }
  }
}

fn Desk.set_roles(edit self, who: Who, roles: Roles) {
  var names = List<Text>()
  if roles.owner { names.push("owner") }
  if roles.planner { names.push("planner") }
  if roles.approver { names.push("approver") }

  body = json.object().put("roles", names).finish()
  expect_status(admin().put("/people/{who}/roles", body), 200)
  @people[Int(who)].roles = roles
}

fn Desk.act(edit self, action: Action) {
  match action {
    :ask(who, which, lift, hours) => @ask(who, which, lift, hours)
    :move(who, age, hours) => @move(who, age, hours)
    :move_own(age, hours) => @move(@permits[@permits.size - 1 - age].by, age, hours)
    :repeat_move(age) => @repeat_move(age)
    :approve(who, age, naming) => @approve(who, age, naming)
    :cancel(who, age) => @cancel(who, age)
    :complete(who, age) => @complete(who, age)
    :set_table(who, which, rows, share) => @set_table(who, which, rows.list(), share.percent)
    :resend_table(which) => {
      crane = copy @cranes[Int(which)]
      @set_table(crane.owner, which, crane.rows.reversed(), crane.percent)
    }
    :set_roles(who, roles) => @set_roles(who, roles)
    :revoke_token(who) => {
      expect_status(admin().delete("/people/{who}/token"), 204)
      @people[Int(who)].has_token = false
    }
    :replace_token(who) => {
      @people[Int(who)].client = with_new_token(who.name)
      @people[Int(who)].has_token = true
    }
    :next_hour => @next_hour()
    :lose_power => {
      power_loss()
      start([])
    }
  }
}

fn expect_status(reply: Reply, status: Int) { expect reply.status() == status }

fn expect_conflict(reply: Reply, code: Str) { expect is_refused(reply, 409, code) }

fn expect_entries(shown: json.Node, entries: [Entry]) {
  expect shown.items()
      .map(it => "{it.at("by").text()} {it.at("starts_at").text()} {it.at("ends_at").text()}")
    == entries.map(it => "{it.by} {time_at(it.starts)} {time_at(it.ends)}")
}

fn Desk.expect_same_permits(self) {
  listed = json.parse(admin().get("/permits").body)
  shown_permits = listed.at("permits").items().list()
  expect shown_permits.size == @permits.size
  for at, permit in @permits.reversed() {
    shown = shown_permits[at]
    expect shown.at("id").text() == permit.id
    expect shown.at("status").text() == permit.status
    expect shown.at("crane_id").text() == @cranes[Int(permit.crane)].id
    expect shown.at("starts_at").text() == time_at(permit.starts)
    expect shown.at("ends_at").text() == time_at(permit.ends)
    expect shown.at("radius_m").float() == F64(permit.lift.radius_m)
    expect shown.at("object_kg").int() == permit.lift.object_kg
    expect shown.at("rigging_kg").int() == permit.lift.rigging_kg
    expect shown.at("table_version").int() == permit.table_version
    expect shown.at("capacity_kg").opt_int() == permit.capacity_kg
    expect shown.at("second_approver_percent").int() == permit.percent
    expect shown.at("requested").at("by").text() == permit.by.name
    expect shown.at("approvals").items().map(approval => approval.at("by").text())
      == permit.approvals.map(it => "{it.by}")
    expect_entries(shown.at("moves"), permit.moves)
    if permit.voided.is_empty() {
      expect shown.get("voided_approvals") is none
    } else {
      expect_entries(shown.at("voided_approvals"), permit.voided)
    }

    expect shown.at("canceled").at("by").opt_text() == permit.canceled_by.map(who => "{who}")
    expect shown.at("completed").at("by").opt_text() == permit.completed_by.map(who => "{who}")
  }
}

fn Desk.expect_same_schedules(self) {
  for which in Which.all {
    open = @permits.filter(permit => permit.crane == which and permit.is_open())
    shown = json.parse(admin().get("/cranes/{@cranes[Int(which)].id}/schedule").body)
    expect shown.at("permits").items().map(permit => permit.at("id").text())
      == open.sorted_by(permit => permit.starts).map(permit => permit.id)
  }
}

// Everyone starts with every role. Of the three permits, one is light and approved, one is heavy,
// and one is heavy and has its first approval.
fn open_desk() -> Desk {
  roles = Roles { owner: true, planner: true, approver: true }
  people =
    Who.all.map(who => Person { client: enroll(who.name, ["owner", "planner", "approver"]), roles })

  rows: List<Row> = [Row { radius_m: 4, capacity_kg: 5 }, Row { radius_m: 1, capacity_kg: 8 }]
  cranes = [Who.olga, :otto].map(owner => {
    id = register(people[Int(owner)].client, "Crane", table_json(rows, 80)).text_at("id")
    Crane { id, owner, rows, percent: 80 }
  })

  var desk = Desk { people, cranes }
  desk.ask(
    :pat,
    :tower,
    Lift { radius_m: 1, object_kg: 3, rigging_kg: 1 },
    Hours { from: 0, length: 1 },
  )
  desk.ask(
    :pat,
    :crawler,
    Lift { radius_m: 2, object_kg: 3, rigging_kg: 1 },
    Hours { from: 0, length: 3 },
  )
  desk.ask(
    :pat,
    :tower,
    Lift { radius_m: 4, object_kg: 4, rigging_kg: 1 },
    Hours { from: 1, length: 2 },
  )
  desk.approve(:ann, 0, :nothing)
  desk.approve(:ann, 2, :current)
  desk
}

test "the server agrees with a plain model of the desk" (actions: Actions) with scenarios {
  set_time_limit(120s)
  with_server(() => {
    var desk = open_desk()
    for action in actions {
      desk.act(action)
      desk.expect_same_permits()
      desk.expect_same_schedules()
    }
  })
}
