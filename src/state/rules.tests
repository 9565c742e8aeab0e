// These tests break each rule in `State.rules` on purpose. The routes never do, so nothing else
// would notice if a rule were weakened or removed.

import ../capacity { Kilograms, Lift, Row }
import ../window { Window }

fn chart_for(capacity_kg: Kilograms) -> CapacityTable {
  CapacityTable { rows: [Row { radius_m: 10, capacity_kg }], second_approver_percent: 80 }
}

fn tower() -> Crane {
  Crane { owner: "olga", name: "Tower", chart: chart_for(1_000), table_version: 1 }
}

fn signed(by: Str) -> Signature { Signature { by, at: Moment.epoch() } }

fn hours(from: Int, to: Int) -> Window {
  Window { starts_at: Moment.epoch() + 1h * from, ends_at: Moment.epoch() + 1h * to }
}

// Pat's request for 90% of the tower's capacity.
fn heavy_lift() -> Application {
  Application {
    crane_id: "tower",
    lift: Lift { radius_m: 10, object_kg: 700, rigging_kg: 200 },
    requested: signed("pat"),
    table_version: 1,
    capacity_kg: 1_000,
    second_approver_percent: 80,
    verdict: :needs_two_approvers,
    window: hours(0, 1),
  }
}

fn site() -> State {
  var state = State {}
  state.people.insert("olga", Person { roles: [:owner], token_hash: none })
  state.people.insert("otto", Person { roles: [:owner], token_hash: none })
  state.people.insert("pat", Person { roles: [:planner, :approver], token_hash: none })
  state.people.insert("ann", Person { roles: [:approver], token_hash: none })
  state.people.insert("bo", Person { roles: [:approver], token_hash: none })
  state.cranes.insert("tower", tower())
  state.permits.insert("heavy", Permit(heavy_lift()))
  state
}

fn is_allowed(
  before: State,
  user_id: Str,
  now: Moment = Moment.epoch(),
  make_edit: fn(edit State),
) -> Bool {
  var after = copy before, tx = saved_state.fake_tx(user_id, now)
  make_edit(edit after)
  saved_state.run_rules(before, after, edit tx)
  tx.broken_rule is none
}

test "only the admin changes a person, and nobody is removed" {
  approver = Person { roles: [:approver], token_hash: none }
  name = each("olga", "newcomer")
  expect is_allowed(site(), admin_id, state => state.people.put(name, approver))
  expect not is_allowed(site(), "olga", state => state.people.put(name, approver))
  expect not is_allowed(site(), admin_id, state => state.people.remove("olga"))
}

// It also records the time if the crane has a new version.
fn may_save_crane(user_id: Str, id: Str, crane: Crane) -> Bool {
  is_allowed(site(), user_id, state => {
    state.cranes.put(id, crane)
    if crane.table_version != 1 { state.replaced_at.put((id, 1), Moment.epoch()) }
  })
}

test "only its owner changes a crane, and none is removed" {
  changed = Crane { ..tower(), chart: chart_for(2_000), table_version: 2 }
  expect may_save_crane("olga", "tower", changed)
  expect not may_save_crane(each("otto", admin_id), "tower", changed)
  expect not may_save_crane(each("otto", "olga"), "tower", Crane { ..changed, owner: "otto" })
  expect not may_save_crane("pat", "new", Crane { ..tower(), owner: "pat" })
  expect not is_allowed(site(), "olga", state => state.cranes.remove("tower"))
}

test "a crane keeps its name" {
  expect may_save_crane("olga", "new", Crane { ..tower(), name: "Crawler" })
  expect not may_save_crane("olga", "tower", Crane { ..tower(), name: "Crawler" })
}

test "a new crane can't look like one of its owner's, but a saved twin's table can still change" {
  twin = Crane { ..tower(), name: "tower\u{200b}" }
  expect not may_save_crane("olga", "twin", twin)
  expect may_save_crane("otto", "twin", Crane { ..twin, owner: "otto" })

  var saved = site()
  saved.cranes.insert("twin", twin)
  out_of_service = Crane { ..twin, chart: chart_for(0), table_version: 2 }
  expect is_allowed(saved, "olga", state => state.cranes.put("twin", out_of_service))
}

test "a table's version goes up just when it changes" {
  expect not may_save_crane("olga", "tower", Crane { ..tower(), chart: chart_for(500) })
  expect not may_save_crane("olga", "tower", Crane { ..tower(), table_version: each(0, 2) })
}

test "a table's change is timed truly, and the time stays" {
  (changed, now) = (Crane { ..tower(), chart: chart_for(2_000), table_version: 2 }, Moment.epoch())
  expect not is_allowed(site(), "olga", state => state.cranes.put("tower", changed))
  expect not is_allowed(site(), "olga", state => state.replaced_at.put(("tower", each(0, 1)), now))
  expect not is_allowed(site(), "olga", state => {
    state.cranes.put("tower", changed)
    state.replaced_at.put(("tower", 1), now + 1h)
  })

  var replaced = site()
  replaced.cranes.put("tower", changed)
  expect not is_allowed(replaced, "olga", state => state.replaced_at.put(("tower", 1), now))

  replaced.replaced_at.put(("tower", 1), now - 1h)
  expect not is_allowed(replaced, "olga", state => state.replaced_at.put(("tower", 1), now))
  expect not is_allowed(replaced, "olga", state => state.replaced_at.remove(("tower", 1)))
}

test "an owner has at most 1,000 cranes" {
  count = each(1_000, 1_001)
  expect (count == 1_000) == is_allowed(site(), "otto", state => {
    for i in 0..count {
      state.cranes.insert("{i}", Crane { ..tower(), owner: "otto", name: "{i}" })
    }
  })
}

fn idle_site() -> State {
  var state = site()
  state.permits.remove("heavy")
  state
}

fn may_request(user_id: Str, application: Application, id: Str = "new") -> Bool {
  is_allowed(
    if id == "new" { idle_site() } else { site() },
    user_id,
    state => state.permits.put(id, Permit(application)),
  )
}

test "a request is a planner's own, and is checked against the current table" {
  expect may_request("pat", heavy_lift())
  expect not may_request("olga", Application { ..heavy_lift(), requested: signed("olga") })
  expect not may_request(
    "pat",
    each(
      Application { ..heavy_lift(), requested: signed("olga") },
      Application { ..heavy_lift(), verdict: :needs_one_approver },
      Application { ..heavy_lift(), capacity_kg: 1_100 },
      Application { ..heavy_lift(), second_approver_percent: 85 },
      Application { ..heavy_lift(), table_version: 2 },
      Application { ..heavy_lift(), crane_id: "unknown" },
      Application { ..heavy_lift(), window: none },
      Application { ..heavy_lift(), window: hours(-1, 0) },
    ),
  )
}

test "a request is never edited or removed" {
  heavier = Application { ..heavy_lift(), lift: Lift { ..heavy_lift().lift, object_kg: 800 } }
  expect may_request("pat", heavier)
  expect not may_request("pat", heavier, id: "heavy")
  expect not is_allowed(site(), "pat", state => state.permits.remove("heavy"))
}

fn booking(from: Int, to: Int) -> Application {
  Application { ..heavy_lift(), window: hours(from, to) }
}

test "a change books a crane just when no two windows then overlap" {
  var state = idle_site()
  state.permits.insert("held", Permit(booking(2, 4)))
  (a, b) = (each(0..6), each(0..6))
  (a_end, b_end) = (a + each(1, 3), b + each(1, 3))
  is_clear = every hour in 0..9 {
    [2 <= hour < 4, a <= hour < a_end, b <= hour < b_end].count(it => it) <= 1
  }

  expect is_clear == is_allowed(state, "pat", after => {
    after.permits.insert("a", Permit(booking(a, a_end)))
    after.permits.insert("b", Permit(booking(b, b_end)))
  })
}

test "a planner makes at most 1,000 requests a day" {
  var busy = site()
  for i in 2..1_000 { busy.permits.insert("{i}", Permit(booking(-i - 1, -i))) }

  today = Permit(booking(1, 2))
  expect is_allowed(busy, "pat", state => state.permits.insert("last", today))
  busy.permits.insert("last", Permit(booking(2, 3)))
  expect not is_allowed(busy, "pat", state => state.permits.insert("extra", today))

  // It's no limit on anyone else.
  busy.people.put("ann", Person { roles: [:planner], token_hash: none })
  by_ann = Permit(Application { ..booking(1, 2), requested: signed("ann") })
  expect is_allowed(busy, "ann", state => state.permits.insert("extra", by_ann))

  requested = Signature { by: "pat", at: Moment.epoch() + 24h }
  tomorrow = Permit(Application { ..heavy_lift(), requested, window: hours(24, 25) })
  expect is_allowed(
    busy,
    "pat",
    now: requested.at,
    state => state.permits.insert("extra", tomorrow),
  )
  expect not is_allowed(busy, "pat", state => state.permits.insert("extra", tomorrow))
}

fn approved_by(names: [Str]) -> Permit {
  var made = Permit(heavy_lift())
  for name in names {
    made.approve(signed(name), none, :current) catch _ { panic("{name} can approve") }
  }

  made
}

fn may_save_permit(before: State, user_id: Str, saved: Permit, id: Str = "heavy") -> Bool {
  is_allowed(before, user_id, state => state.permits.put(id, saved))
}

test "approvals are only added, by an approver in their own name" {
  expect may_save_permit(site(), "ann", approved_by(["ann"]))
  expect not may_save_permit(site(), "bo", approved_by(["ann"]))
  expect not may_save_permit(site(), "olga", approved_by(["olga"]))
  expect not may_save_permit(site(), each("ann", "bo"), approved_by(["ann", "bo"]))
  expect not may_save_permit(idle_site(), "pat", approved_by(["ann"]), id: "new")

  var halfway = site()
  halfway.permits.put("heavy", approved_by(["ann"]))
  expect may_save_permit(halfway, "bo", approved_by(["ann", "bo"]))
  expect not may_save_permit(halfway, "bo", approved_by(["bo"]))
  expect not may_save_permit(halfway, "ann", approved_by([]))
}

test "no approval is added once the table has been replaced" {
  var replaced = site()
  replaced.cranes.put("tower", Crane { ..tower(), chart: chart_for(2_000), table_version: 2 })
  expect not may_save_permit(replaced, "ann", approved_by(["ann"]))
}

fn canceled_by(name: Str) -> Permit {
  var made = Permit(heavy_lift())
  made.cancel(signed(name), :current) catch _ { panic("it's pending") }
  made
}

test "a cancellation is final, and is by someone who may" {
  for name in ["pat", "ann", "olga"] { expect may_save_permit(site(), name, canceled_by(name)) }
  expect not may_save_permit(site(), "otto", canceled_by("otto"))
  expect not may_save_permit(site(), "ann", canceled_by("bo"))

  var ended = site()
  ended.permits.put("heavy", canceled_by("ann"))
  expect not may_save_permit(ended, "bo", each(Permit(heavy_lift()), canceled_by("bo")))
}

test "a superseded permit isn't canceled, and a new one doesn't begin as canceled" {
  var replaced = site()
  replaced.cranes.put("tower", Crane { ..tower(), chart: chart_for(2_000), table_version: 2 })
  expect not may_save_permit(replaced, "ann", canceled_by("ann"))
  expect not may_save_permit(site(), "pat", canceled_by("pat"), id: "new")
}

fn completed_by(name: Str) -> Permit {
  var made = approved_by(["ann", "bo"])
  made.complete(signed(name), :current) catch _ { panic("it's approved") }
  made
}

test "a completion is final, is of an approved permit, and is by someone who may cancel it" {
  var state = site()
  state.permits.put("heavy", approved_by(["ann", "bo"]))
  for name in ["pat", "ann", "olga"] { expect may_save_permit(state, name, completed_by(name)) }
  expect not may_save_permit(state, "otto", completed_by("otto"))
  expect not may_save_permit(state, "ann", completed_by("bo"))
  expect not is_allowed(
    state,
    "bo",
    now: Moment.epoch() + 1ms,
    it => it.permits.put("heavy", completed_by("bo")),
  )

  state.permits.put("heavy", approved_by(["ann"]))
  expect not may_save_permit(state, "bo", completed_by("bo"))

  state.permits.put("heavy", completed_by("ann"))
  expect not may_save_permit(state, "bo", each(approved_by(["ann", "bo"]), completed_by("bo")))
}

fn lapsed(table_state: TableState) -> Permit {
  var made = Permit(heavy_lift())
  made.settle(table_state, Moment.epoch() + 1h)
  made
}

test "a lapse is final, and only saves the status that a permit has" {
  (expired, superseded) = (lapsed(:current), lapsed(:replaced(Moment.epoch())))
  end = Moment.epoch() + 1h
  expect is_allowed(site(), "", now: end, state => state.permits.put("heavy", expired))
  expect not is_allowed(site(), "", now: end - 1ms, state => state.permits.put("heavy", expired))
  expect not is_allowed(site(), "", now: end, state => state.permits.put("heavy", superseded))
  expect not may_save_permit(site(), "pat", expired, id: "new")

  var ended = site()
  ended.permits.put("heavy", expired)
  expect not may_save_permit(ended, "ann", each(Permit(heavy_lift()), superseded))
}

fn moved(take stored: Permit, to: Window, by: Str = "pat") -> Permit {
  stored.move(signed(by), to, :current) catch _ { panic("it can be moved") }
  stored
}

fn site_with(stored: Permit) -> State {
  var state = site()
  state.permits.put("heavy", stored)
  state
}

test "only its requester moves a permit, as a planner, and to a window that isn't over" {
  var state = site()
  state.people.put("cy", Person { roles: [:planner], token_hash: none })
  (asked, later) = (Permit(heavy_lift()), hours(1, 2))
  expect may_save_permit(state, "pat", moved(asked, later))
  expect not may_save_permit(state, "cy", moved(asked, later, by: each("cy", "pat")))
  expect not may_save_permit(state, "pat", moved(asked, later, by: "cy"))
  expect not may_save_permit(state, "pat", moved(asked, hours(-1, 0)))
  expect not may_save_permit(idle_site(), "pat", moved(asked, later), id: "new")

  state.people.put("pat", Person { roles: [:approver], token_hash: none })
  expect not may_save_permit(state, "pat", moved(asked, later))
}

test "a permit that has ended isn't moved" {
  later = moved(Permit(heavy_lift()), hours(1, 2))
  var replaced = site()
  replaced.cranes.put("tower", Crane { ..tower(), chart: chart_for(2_000), table_version: 2 })
  expect not may_save_permit(replaced, "pat", later)

  // Nor is an expired one revived by a move that's dated before its end.
  over = Permit(booking(-1, 0))
  var revived = copy over
  revived.move(Signature { by: "pat", at: Moment.epoch() - 1ms }, hours(1, 2), :current)
  expect not may_save_permit(site_with(over), "pat", revived)
}

test "moves are only added, one at a time" {
  asked = Permit(heavy_lift())
  first = moved(asked, hours(1, 2))
  second = moved(first, hours(2, 3))
  expect may_save_permit(site_with(first), "pat", second)
  expect not may_save_permit(site(), "pat", second)
  expect not may_save_permit(
    site_with(first),
    "pat",
    each(asked, moved(asked, hours(2, 3)), moved(moved(asked, hours(3, 4)), hours(2, 3))),
  )
}

test "a change moves a permit just when no two windows then overlap" {
  var state = site()
  state.permits.insert("early", Permit(booking(2, 3)))
  state.permits.insert("late", moved(Permit(booking(7, 8)), hours(4, 6)))
  start = each(0..8)
  end = start + each(1, 2, 4)
  is_clear = every hour in start..end { hour is not 2 | 4 | 5 }
  expect is_clear == may_save_permit(state, "pat", moved(Permit(heavy_lift()), hours(start, end)))
}

test "a voided approval is never dropped or made up" {
  (unsigned, signed_once) = (Permit(heavy_lift()), approved_by(["ann"]))
  (plain, voided) = (moved(unsigned, hours(1, 2)), moved(signed_once, hours(1, 2)))
  expect voided.approvals.is_empty() and voided.voided_approvals == signed_once.approvals
  expect may_save_permit(site_with(signed_once), "pat", voided)
  expect not may_save_permit(site_with(signed_once), "pat", plain)
  expect not may_save_permit(site_with(unsigned), "pat", voided)
  expect not may_save_permit(site_with(voided), "pat", each(plain, moved(plain, hours(2, 3))))
  expect not may_save_permit(site_with(plain), each("pat", "ann"), voided)
}

test "no signature is backdated" {
  (user_id, id, saved) = each(
    ("pat", "new", Permit(booking(1, 2))),
    ("ann", "heavy", approved_by(["ann"])),
    ("ann", "heavy", canceled_by("ann")),
    ("pat", "heavy", moved(Permit(heavy_lift()), hours(1, 2))),
  )
  expect is_allowed(site(), user_id, state => state.permits.put(id, saved))
  expect not is_allowed(
    site(),
    user_id,
    now: Moment.epoch() + 1ms,
    state => state.permits.put(id, saved),
  )
}

test "each role counts only for itself, and a stranger has none" {
  var state = site()
  (given, asked) = (each(Role.all), each(Role.all))
  state.people.insert("cy", Person { roles: [given], token_hash: none })
  expect state.has_role("cy", asked) == (given == asked)
  expect not state.has_role("nobody", asked) and not state.has_role(admin_id, asked)
}

test "without their roles, only the requester may still cancel" {
  var state = site()
  name = each("pat", "ann", "olga")
  state.people.put(name, Person { roles: [], token_hash: none })
  expect may_save_permit(state, name, canceled_by(name)) == (name == "pat")
}
