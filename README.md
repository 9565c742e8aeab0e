# Lift Permit Desk

An HTTP service that checks crane lift requests against owners' capacity tables, and requires a
second, independent approver for lifts near the limit.

## Run it

    stet build
    export ADMIN_TOKEN=$(openssl rand -hex 32)
    tmp/main &

It listens on http://127.0.0.1:8080 and keeps its data in data/. Set HOST, PORT or DATA to change
those. Tokens travel in the clear, so put a TLS proxy in front before other machines call it.

**Upgrading from a build without time windows expires every pending and approved permit.** They have
no window, so their planners have to ask again. Other permits keep their status. Back up data/ before
any upgrade, since an older build may not start on it once this one has saved a permit.

The admin enrolls people, an owner enters a crane, and a planner asks to lift 3,200 kg at 12.5 m in
the next hour. That's between the rows, so the capacity is 4,000 kg. The load is 80% of it, and takes
two approvers.

    post() { curl -s "127.0.0.1:8080$2" -H "Authorization: Bearer $1" --json "$3"; echo; }
    field() { python3 -c "import json, sys; print(json.load(sys.stdin)['$1'])"; }
    enroll() { post "$ADMIN_TOKEN" /people "{\"name\":\"$1\",\"roles\":[\"$2\"]}" | field token; }
    in_hours() { python3 -c "import time; print(time.strftime('%FT%TZ', time.gmtime(time.time() + $1 * 3600)))"; }
    olga=$(enroll olga owner); pat=$(enroll pat planner)
    ann=$(enroll ann approver); bo=$(enroll bo approver)

    crane=$(post "$olga" /cranes '{"name": "Tower 1", "table": {"second_approver_percent": 80,
      "rows": [{"radius_m": 5, "capacity_kg": 10000}, {"radius_m": 20, "capacity_kg": 4000}]}}' | field id)
    permit=$(post "$pat" "/cranes/$crane/permits" '{"radius_m": 12.5, "object_kg": 3000, "rigging_kg": 200,
      "starts_at": "'$(in_hours 0)'", "ends_at": "'$(in_hours 1)'"}' | field id)
    post "$ann" "/permits/$permit/approve" '' | field status    # pending
    post "$bo" "/permits/$permit/approve" '' | field status     # approved
    post "$pat" "/permits/$permit/complete" '' | field status   # completed

## Routes

Send `Authorization: Bearer TOKEN`. A person has one token, and any of the roles `owner`, `planner`
and `approver`. The admin has none of them.

| Route | Who | What it does |
|-|-|-|
| `POST /people` | the admin | Takes `name` and `roles`, and shows the person's `token` once |
| `GET /people` | the admin | Lists people |
| `PUT /people/:name/roles` | the admin | Takes `roles` |
| `POST /people/:name/token` | the admin | Replaces their token |
| `DELETE /people/:name/token` | the admin | Revokes it |
| `GET /me` | a person | Shows their name and roles |
| `POST /cranes` | an owner | Takes `name` and `table` |
| `PUT /cranes/:id/table` | its owner | Takes `rows` and `second_approver_percent` |
| `GET /cranes`, `GET /cranes/:id` | anyone signed in | Lists cranes, or shows one with its table |
| `POST /cranes/:id/permits` | a planner | Takes `radius_m`, `object_kg`, `rigging_kg`, `starts_at` and `ends_at` |
| `GET /cranes/:id/schedule` | anyone signed in | Lists its open permits, earliest start first |
| `POST /permits/:id/move` | its requester, as a planner | Takes `starts_at` and `ends_at`, and makes that an open permit's window |
| `POST /permits/:id/approve` | an approver | Takes the `starts_at` and `ends_at` that they read, and adds their approval |
| `POST /permits/:id/cancel` | its requester, an approver or the crane's owner | Ends an open permit |
| `POST /permits/:id/complete` | the same | Records that an approved lift is done |
| `GET /permits`, `GET /permits/:id` | anyone signed in | Lists the newest first, by `crane_id` and `status` if given, or shows one |
| `GET /healthz` | anyone | Says that the server is ready |

A list takes `limit` (up to 200), and `from`, which is the previous page's `next`. An error is
`{"error": CODE, "message": TEXT}`. Retry a request under one `Idempotency-Key` to save it only once.
Do the same for a move, since a late repeat with no key can undo a newer one. Within a day, a move's
repeat under its key changes nothing and gets 409 `already_done`, so read the permit for its status. An
approval, a cancellation or a completion needs no key, and its repeat gets 409, unless it's an approval
that was voided and the permit is back in the window that it names. That one signs again.

An owner's cranes need names that differ by more than case or spacing, or the new one gets 409
`name_taken`. I, i, İ and ı count as one letter, and U+2800 as a space. **Other look-alikes can still
pass,** such as a Latin and a Cyrillic o, and the first crane's table then stays in use.

A permit covers one lift in one window. `starts_at` and `ends_at` are RFC 3339 times, with `Z` or an
offset. The end is after the start, by at most 24 hours, and later than now. A pending, scheduled or
approved permit is *open*, and holds its crane from its start up to its end. A request that overlaps
one gets 409 `crane_booked`, whose message has the earliest such permit's id.

A permit can be moved 20 times, to any window that a request could have if the permit weren't there.
It keeps its id and its lift, and frees the time that it gave up. Its `moves`, oldest first, each have
`by`, `at`, and the `starts_at` and `ends_at` that were replaced. A move that's turned away changes
nothing, and its 409 is `already_ended`, `too_many_moves` or `crane_booked`.

**An approval names the window that it's for.** Unless its `starts_at` and `ends_at` are the same instants
as the permit's, it gets 409 `window_changed`, and the approver should read the permit again. With no
body, or `{}`, it only works on a permit that has never been moved. Any other body gets 400, so an
approver says no by canceling.

**A move outside the window that an approver signed for voids their approval,** even during the lift.
The permit is then `pending`, and holds its new window while it's signed again. The approval goes from
`approvals` to `voided_approvals`, with the `starts_at` and `ends_at` that it was for. That list is left
out while it's empty. A move that stays inside the signed window keeps the approval.

**Only the status `approved` permits a lift,** so read it just before lifting. A 201 only means that
the request was recorded, even if it was refused. On a slow disk, a read just after a window's end waits
to learn how the permit ended, and may get 503. Send it again.

| `status` | Meaning |
|-|-|
| `refused` | Its `verdict` is `overweight` or `outside_table`. It can never be approved |
| `pending` | It has fewer `approvals` than `approvals_needed` |
| `scheduled` | It has its approvals, and its window hasn't begun |
| `approved` | The lift may go ahead |
| `completed` | Someone closed it out |
| `expired` | It was still open when its window ended |
| `canceled` | Someone stopped it, for good |
| `superseded` | The crane's table changed while it was open |

**Any change to a table, or to its share, supersedes that crane's open permits,**
even if the lift would still pass. The approvers judged it by the old table, so the planner asks again.
Whatever ends a permit first is its status for good.

## What's proved

These hold for every input, trusting the library that stores the rows.

The check of a lift:
- A table's rows are accepted exactly when their radii differ, and none is lost or altered.
- The capacity at a radius is that of its row, or the lower of the two rows around it. There's none
  before the first row or past the last.
- A lift is refused exactly when it's outside the table, or the object and rigging together are over
  capacity. Otherwise it needs two approvers exactly when it's at or above the owner's share.
- A passed load is within the nearest row on each side, and adding weight never eases the verdict.

After any sequence of changes, by any route, including one that's added later:
- An approved permit is within its crane's table as it is now, and isn't canceled or completed. It has
  an approver, or two different ones at or above the share, and none of them is its requester. Each had
  the role when they signed, and still counts if they lose it or their token.
- A permit is only approved inside its current window, and inside the one that it had when each of its
  `approvals` arrived.
- A permit that has ended keeps that status as time goes on. It does even if the clock is set back,
  unless it expired and that isn't saved yet. That an expiry is soon saved is only tested, and a full
  disk puts it off.
- Requests, moves, approvals, cancellations and completions are saved in the caller's own name, with the
  time of the change, and none is edited or removed. Only a planner requests, and only an approver
  approves.
- An approval is only voided by a move outside its window, and it stays on record.
- A permit's window only changes by a move, which records the one that it replaced. Only its requester
  makes one, as a planner, while it's open.
- Only its owner changes a crane, and none is renamed. Only the admin changes people.

Of each change that today's routes make:
- A planner's request for a known crane, in a window that isn't over, is saved with the radius, weights
  and window that it was given. It's only turned away if the lift passes its check and an open permit on
  that crane overlaps it.
- A planner can move their own open permit to any window that isn't over. The move is only turned away
  if the permit has been moved 20 times, or another open permit on that crane overlaps the new window.
- A move changes nothing if it's turned away, or if the permit already has that window.
- An approval is only saved for the window that its approver named, or, if they named none, for a permit
  that has never been moved.
- A pending permit takes such an approval from any approver who didn't request it and isn't already in
  its `approvals`. It's scheduled or approved as soon as it has enough.
- An open permit can be canceled, and an approved one completed, by its requester, an approver or the
  crane's owner while they have that role, and by nobody else.
- An owner's new crane is accepted unless a crane of theirs is found under that name, and it replaces
  no other. Which names count as the same is only tested.
- An owner's table is saved as it was given. A different one supersedes that crane's open permits,
  and changes no other permit's status.
- A person has just the roles that the admin last gave them. The hash of a replaced or revoked token
  is overwritten, and a hash only ever finds the person whose row has it.
- The reply has the stored permit's or crane's own numbers, names, times, moves and status. A `GET` shows
  permits, or one crane, by the same code.
- No reply or refusal of a change to a crane or a permit depends on another person's roles or token,
  or on whether they're enrolled.

**Where the proofs stop.**
- That a crane is never booked twice isn't proved. It's checked on every change, by a rule that refuses
  to save an overlap. That `crane_booked` is sent for every overlap, and names the earliest, is only tested.
- The proofs go by the server's clock, and by what has been saved. That a read never shows an expiry
  while a change from the window's last moment is still being saved is only tested.
- **If the clock is set back while the disk or the memory is full,** a permit that showed `expired` can
  open again, even as `approved`, since its expiry couldn't be saved.
- Reading a request's JSON, passing its values on, and writing the reply's JSON are only tested.
- A change that's accepted above can still be turned away by a quota or a full store.
- The proofs cover data that this build saved, starting from an empty store. Opening an older build's
  data is only tested, and nothing covers files that were edited by hand.
- No proof says that a call finishes or doesn't panic.

## What's only tested, or checked at run time

Tests cover:
- The whole server against a plain model, on generated actions, and a permit's and a crane's whole JSON.
- That each stored rule refuses a change that breaks it, since one that allowed too much would be
  proved too.
- Hashing a token, that a live one signs in, that a revoked one can't finish a waiting change, and that
  no token reaches the log or the disk, even if it's sent in a path.
- Which rows a list has and in what order, and that no `GET` tells anyone but the admin who else is
  enrolled.
- Reading RFC 3339 times, and opening data that was saved before there were windows or moves, or that has
  crane names which would now be refused.
- Every kind of read around a window's end, against every kind of last-moment change, on disks that are
  slow, full or both. slow/last_moment.py, which is run by hand and needs strace, tries the built server
  on a slowed disk, and with 10,000 windows that end at once.
- That a request, a move and a schedule are no slower on a crane with 100,000 ended permits. That script
  is slow/many_ended.py, which is run by hand.
- That a move is made once under its key, ignores the quota, and gets 507 on a full store.
- Simultaneous callers, and keeping what was acknowledged through crashes and disk faults.
- Canceling, completing, lowering a 1,000-row table, and taking away a token or a role when the store is
  full. The disk is a simulated one, and the memory is the built server's. On a full disk these can still
  fail once its reserve is used up, as NOTES.md explains.

Ranges, quotas and the uniqueness of crane names are checked on every call.
