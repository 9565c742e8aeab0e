# Lift Permit Desk

Before a crane lifts anything on a building site, someone has to check that it can take the load. This
HTTP service does that check, collects the approvals, and keeps the record.

- An **owner** enters each crane's *capacity table*, which gives the heaviest load that's allowed at
  each radius. The *radius* is the horizontal distance from the crane's pivot to its hook.
- A **planner** requests a permit for one lift, in one *window* of time. The *load* is the object's
  weight plus its *rigging*, which means the slings, shackles and other lifting gear. The desk refuses
  a lift that's too heavy, or whose radius is outside the table.
- An **approver** signs the permit, and can't be the person who requested it. The owner also chooses a
  *share*, which is a percentage of capacity. A load at or above it needs a second, different approver.
- The **admin** enrolls those people, and gives them their roles and tokens.

## Run it

    stet build
    export ADMIN_TOKEN=$(openssl rand -hex 32)
    tmp/main &

It listens on http://127.0.0.1:8080 and keeps its data in data/. Set HOST, PORT or DATA to change
those. **Tokens travel in the clear,** so put a TLS proxy in front before other machines call it. If you
have data from an older build, read [Upgrading](#upgrading) first.

### A first permit

Once the server says that it's listening, have the admin enroll an owner, a planner and two approvers.

    post() { curl -s "127.0.0.1:8080$2" -H "Authorization: Bearer $1" --json "$3"; echo; }
    field() { python3 -c "import json, sys; print(json.load(sys.stdin)['$1'])"; }
    enroll() { post "$ADMIN_TOKEN" /people "{\"name\":\"$1\",\"roles\":[\"$2\"]}" | field token; }
    in_hours() { python3 -c "import time; print(time.strftime('%FT%TZ', time.gmtime(time.time() + $1 * 3600)))"; }
    olga=$(enroll olga owner); pat=$(enroll pat planner)
    ann=$(enroll ann approver); bo=$(enroll bo approver)

Olga enters a crane that takes 10,000 kg at 5 m and 4,000 kg at 20 m, with a share of 80%.

    crane=$(post "$olga" /cranes '{"name": "Tower 1", "table": {"second_approver_percent": 80,
      "rows": [{"radius_m": 5, "capacity_kg": 10000}, {"radius_m": 20, "capacity_kg": 4000}]}}' | field id)

Pat asks to lift 3,000 kg, with 200 kg of rigging, at 12.5 m in the next hour.

    permit=$(post "$pat" "/cranes/$crane/permits" '{"radius_m": 12.5, "object_kg": 3000, "rigging_kg": 200,
      "starts_at": "'$(in_hours 0)'", "ends_at": "'$(in_hours 1)'"}' | field id)

That radius is between two rows, so the lower capacity counts, which is 4,000 kg. The load of 3,200 kg is
80% of that, so Ann and Bo both have to approve it. After the lift, Pat records that it's done.

    post "$ann" "/permits/$permit/approve" '' | field status    # pending
    post "$bo" "/permits/$permit/approve" '' | field status     # approved
    post "$pat" "/permits/$permit/complete" '' | field status   # completed

## A permit's status

**Only the status `approved` permits a lift,** so read it just before lifting. A 201 only means that
the request was recorded, even if the lift was refused.

| `status` | Meaning |
|-|-|
| `refused` | Its `verdict` is `overweight` or `outside_table`. It can never be approved |
| `pending` | It has fewer `approvals` than `approvals_needed` |
| `scheduled` | It has its approvals, and its window hasn't begun |
| `approved` | The lift may go ahead |
| `completed` | Someone closed it out |
| `expired` | It was still open when its window ended |
| `canceled` | Someone stopped it, for good |
| `superseded` | The crane's table changed while it was open |

A pending, scheduled or approved permit is *open*. Any other has ended, and whatever ended it first is
its status for good. On a slow disk, a read just after a window's end waits to learn how the permit
ended, and may get 503. Send it again.

## Routes

Send `Authorization: Bearer TOKEN` with each call. A person has one token, and any of the roles `owner`,
`planner` and `approver`. The admin has none of them.

| Route | Who | What it does |
|-|-|-|
| `POST /people` | the admin | Takes `name` and `roles`, and shows the person's `token` once |
| `GET /people` | the admin | Lists people |
| `PUT /people/:name/roles` | the admin | Takes `roles` |
| `POST /people/:name/token` | the admin | Replaces their token |
| `DELETE /people/:name/token` | the admin | Revokes it |
| `GET /me` | a person | Shows their name and roles |
| `POST /cranes` | an owner | Takes `name` and `table` |
| `PUT /cranes/:id/table` | its owner | Takes `rows` and `second_approver_percent` |
| `GET /cranes`, `GET /cranes/:id` | anyone signed in | Lists cranes, or shows one with its table |
| `POST /cranes/:id/permits` | a planner | Takes `radius_m`, `object_kg`, `rigging_kg`, `starts_at` and `ends_at` |
| `GET /cranes/:id/schedule` | anyone signed in | Lists its bookings, which are its open permits, earliest first |
| `POST /permits/:id/move` | its requester, as a planner | Takes `starts_at` and `ends_at`, and makes that an open permit's window |
| `POST /permits/:id/approve` | an approver | Takes the `starts_at` and `ends_at` that they read, and adds their approval |
| `POST /permits/:id/cancel` | its requester, an approver or the crane's owner | Ends an open permit |
| `POST /permits/:id/complete` | the same | Records that an approved lift is done |
| `GET /permits`, `GET /permits/:id` | anyone signed in | Lists the newest first, by `crane_id` and `status` if given, or shows one |
| `GET /healthz` | anyone | Says that the server is ready |

A list takes `limit` (up to 200), and `from`, which is the previous page's `next`. An error is
`{"error": CODE, "message": TEXT}`. NOTES.md has the ranges, the quotas and the finer rules.

### Crane names

An owner's cranes need names that differ by more than case or spacing, or the new one gets 409
`name_taken`. I, i, İ and ı count as one letter, and a blank braille cell (U+2800) as a space. **Other
look-alikes can still pass,** such as a Latin and a Cyrillic o, and the first crane's table then stays in
use. A crane can't be renamed.

### Changing a table

**Any change to a table, or to its share, supersedes that crane's open permits,** even if the lift would
still pass. The approvers judged it by the old table, so the planner asks again. Going back to the old
table revives no permit.

### Windows and bookings

A window's `starts_at` and `ends_at` are RFC 3339 times, with `Z` or an offset. The end is after the
start, by at most 24 hours, and later than now.

An open permit books its crane from its start up to its end, so the next one can start just as it ends.
A request that overlaps a booking isn't saved. It gets 409 `crane_booked`, whose message has the id of
the earliest permit in its way.

### Approvals

**An approval names the window that it's for.** Unless its `starts_at` and `ends_at` are the same instants
as the permit's, it gets 409 `window_changed`, and the approver should read the permit again. With no
body, or `{}`, it only works on a permit that has never been moved. Any other body gets 400, so an
approver says no by canceling.

**An approval still counts if its approver later loses their role or their token.**

### Moves

A planner can move their open permit 20 times, to any window that a request could have if the permit
weren't there. It keeps its id and its lift, and frees the time that it gave up. Its `moves`, oldest
first, each have `by`, `at`, and the `starts_at` and `ends_at` that were replaced. A move that's turned
away changes nothing, and its 409 is `already_ended`, `too_many_moves` or `crane_booked`.

**A move outside the window that an approver signed for voids their approval,** even during the lift.
The permit is then `pending`, and holds its new window while it's signed again. The approval goes from
`approvals` to `voided_approvals`, with the `starts_at` and `ends_at` that it was for. That list is left
out while it's empty. A move that stays inside the signed window keeps the approval.

### Retrying a call

- Retry a **request** under one `Idempotency-Key` header, so that it's saved only once.
- Do the same for a **move**, since a late repeat with no key can undo a newer one. Within a day, a
  repeat under its key changes nothing and gets 409 `already_done`, so read the permit for its status.
- An **approval**, a **cancellation** or a **completion** needs no key, and its repeat gets 409. There's
  one exception. If an approval was voided and the permit is back in the window that it names, its repeat
  signs again, since the approver named that very window.

## Upgrading

Back up data/ before any upgrade, since an older build may not start on it once this one has saved a permit.

**Upgrading from a build without time windows expires every pending and approved permit.** They have
no window, so their planners have to ask again. Other permits keep their status.

## What's proved, and what's only tested

A promise that's *proved* holds for every input, and `stet prove` checks the proof. One that's *only
tested* has held for the cases that `stet test` tries. These are the main ones.

| Promise | How it's known |
|-|-|
| An approved lift, with its rigging, is within its crane's current table | Proved |
| It has an approver, or two different ones at or above the share | Proved |
| Nobody approves their own request, or in another's name | Proved |
| A permit is only approved inside the window that its approvers signed for | Proved |
| Only its owner changes a crane's table | Proved |
| No request or approval is edited or removed | Proved |
| A move that's turned away changes nothing | Proved |
| A permit that has ended keeps that status as time goes on | Proved |
| A crane is never booked twice | Checked on every change, and not proved |
| A slow disk never makes a permit show `expired` and then something else | Only tested |
| What was acknowledged outlasts a crash or a disk fault | Only tested |
| A request or a move that's repeated under its key is made once | Only tested |
| No token reaches the log or the disk, even if it's sent in a path | Only tested |

### What else is proved

**The check of a lift**
- A table's rows are accepted exactly when their radii differ, and none is lost or altered.
- The capacity at a radius is that of its row, or the lower of the two rows around it.
- A lift is refused exactly when it's outside the table or over capacity. Otherwise it needs two approvers
  exactly when it's at or above the share. Adding weight never eases the verdict.

**The record**
- Each request, move, approval, cancellation and completion is saved in the caller's own name, with its
  time, and stays on record.
- A window only changes by a move, which its requester makes as a planner while the permit is open.
- An approval is only saved for the window that was named, or, if none was, for a permit that has never
  been moved. Only a move outside the signed window voids it.
- Setting the clock back reopens no permit, unless it expired and that isn't saved yet.
- The reply to a change has the stored permit's or crane's own numbers, names, times, moves and status.
  A `GET` shows permits, or one crane, by the same code.

**A good call isn't turned away**
- A planner's request, for a known crane and a window that isn't over, is saved as it was given, unless
  the crane is booked then.
- A planner can move their open permit to a window that isn't over, unless it has been moved 20 times or
  another permit has booked that time. Moving it to the window that it has changes nothing.
- Any approver but its requester can approve a pending permit for its window, unless they're already in
  its `approvals`. It's scheduled or approved as soon as it has enough.
- An owner's new crane is accepted unless one of theirs is found under that name, and it replaces no other.
- An owner's table is saved as it was given. A different one supersedes that crane's open permits, and
  changes no other permit's status.

**Who may do what**
- Only a planner requests a permit, and only an approver approves one.
- Its requester, an approver or the crane's owner can cancel an open permit, or complete an approved one,
  and nobody else can. The approver or the owner has to have that role at the time.
- Nobody renames a crane.
- Only the admin changes people, and a person has just the roles that the admin last gave them.
- A replaced or revoked token's hash is overwritten, and a hash only finds the person who has it.
- No reply to a change of a crane or a permit depends on another person's roles or token, or on whether
  they're enrolled.

### Where the proofs stop

- **If the clock is set back while the disk or the memory is full,** a permit that showed `expired` can
  open again, even as `approved`, since its expiry couldn't be saved.
- A quota or a full store can still turn a good call away. Ranges, quotas and the uniqueness of crane
  names are checked on every call.
- The proofs go by the server's clock and by what has been saved, and trust the library that stores the rows.
- They cover data that this build saved, starting from an empty store. Nothing covers files that were
  edited by hand.
- No proof says that a call finishes or doesn't panic.

### What else is only tested

- A call's JSON and its times are read correctly, its values are passed on, and its reply is written out.
- A token is hashed and signs its holder in, and a revoked one can't finish a change that was waiting.
- Lists have the right rows in the right order, and no `GET` tells anyone but the admin who else is enrolled.
- The right crane names count as the same.
- `crane_booked` is sent for every overlap and names the earliest, and a move ignores the quota.
- An expiry is saved soon after its window ends, unless the store is full.
- An older build's data opens, whether it's from before windows or moves, or has crane names that would now
  be refused.
- A full store refuses a move, but still lets people cancel, complete, lower a 1,000-row table and take away
  a token or a role. **Those can fail too once its reserve is used up,** as NOTES.md explains. The disk in
  these tests is simulated, and the memory is the built server's.
- The whole server agrees with a plain model on generated actions, and copes with simultaneous callers.
- Each stored rule refuses a change that breaks it, since one that allowed too much would be proved too.

To run the proofs and the tests, use `stet prove --thorough` and `stet test --thorough --scripts`. Two
longer scripts are run by hand. slow/last_moment.py needs strace, and reads permits as their windows end,
on a slowed disk and with 10,000 at once. slow/many_ended.py checks that a request, a move and a schedule
are no slower on a crane with 100,000 ended permits.
