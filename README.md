# Lift Permit Desk

An HTTP service that checks crane lift requests against owners' capacity tables, and requires a
second, independent approver for lifts near the limit.

## Run it

    stet build
    export ADMIN_TOKEN=$(openssl rand -hex 32)
    tmp/main &

It listens on http://127.0.0.1:8080 and keeps its data in data/. Set HOST, PORT or DATA to change
those. Tokens travel in the clear, so put a TLS proxy in front before other machines call it.

The admin enrolls people, an owner enters a crane, and a planner asks to lift 3,200 kg at 12.5 m.
That's between the rows, so the capacity is 4,000 kg. The load is 80% of it, and takes two approvers.

    post() { curl -s "127.0.0.1:8080$2" -H "Authorization: Bearer $1" --json "$3"; echo; }
    field() { python3 -c "import json, sys; print(json.load(sys.stdin)['$1'])"; }
    enroll() { post "$ADMIN_TOKEN" /people "{\"name\":\"$1\",\"roles\":[\"$2\"]}" | field token; }
    olga=$(enroll olga owner); pat=$(enroll pat planner)
    ann=$(enroll ann approver); bo=$(enroll bo approver)

    crane=$(post "$olga" /cranes '{"name": "Tower 1", "table": {"second_approver_percent": 80,
      "rows": [{"radius_m": 5, "capacity_kg": 10000}, {"radius_m": 20, "capacity_kg": 4000}]}}' | field id)
    permit=$(post "$pat" "/cranes/$crane/permits" \
      '{"radius_m": 12.5, "object_kg": 3000, "rigging_kg": 200}' | field id)
    post "$ann" "/permits/$permit/approve" '' | field status    # pending
    post "$bo" "/permits/$permit/approve" '' | field status     # approved

## Routes

Send `Authorization: Bearer TOKEN`. A person has one token, and any of the roles `owner`, `planner`
and `approver`. The admin has none of them.

| Route | Who | What it does |
|-|-|-|
| `POST /people` | the admin | Takes `name` and `roles`, and shows the person's `token` once |
| `GET /people` | the admin | Lists people |
| `PUT /people/:name/roles` | the admin | Takes `roles` |
| `POST /people/:name/token` | the admin | Replaces their token |
| `DELETE /people/:name/token` | the admin | Revokes it |
| `GET /me` | a person | Shows their name and roles |
| `POST /cranes` | an owner | Takes `name` and `table` |
| `PUT /cranes/:id/table` | its owner | Takes `rows` and `second_approver_percent` |
| `GET /cranes`, `GET /cranes/:id` | anyone signed in | Lists cranes, or shows one with its table |
| `POST /cranes/:id/permits` | a planner | Takes `radius_m`, `object_kg` and `rigging_kg` |
| `POST /permits/:id/approve` | an approver | Adds their approval |
| `POST /permits/:id/cancel` | its requester, an approver or the crane's owner | Ends a pending or approved permit |
| `GET /permits`, `GET /permits/:id` | anyone signed in | Lists the newest first, by `crane_id` and `status` if given, or shows one |
| `GET /healthz` | anyone | Says that the server is ready |

A list takes `limit` (up to 200), and `from`, which is the previous page's `next`. An error is
`{"error": CODE, "message": TEXT}`. Retry a request under one `Idempotency-Key` to save it only once.
An approval or a cancellation needs no key, and its repeat gets 409.

**Only the status `approved` permits a lift,** so read it just before lifting. A 201 only means that
the request was recorded, even if it was refused.

| `status` | Meaning |
|-|-|
| `refused` | Its `verdict` is `overweight` or `outside_table`. It can never be approved |
| `pending` | It has fewer `approvals` than `approvals_needed` |
| `approved` | The lift may go ahead |
| `canceled` | Someone stopped it, for good |
| `superseded` | The crane's table has changed since the request |

**Any change to a table, or to its share, supersedes that crane's pending and approved permits,**
even if the lift would still pass. The approvers judged it by the old table, so the planner asks again.

## What's proved

These hold for every input, trusting the library that stores the rows.

The check of a lift:
- A table's rows are accepted exactly when their radii differ, and none is lost or altered.
- The capacity at a radius is that of its row, or the lower of the two rows around it. There's none
  before the first row or past the last.
- A lift is refused exactly when it's outside the table, or the object and rigging together are over
  capacity. Otherwise it needs two approvers exactly when it's at or above the owner's share.
- A passed load is within the nearest row on each side, and adding weight never eases the verdict.

After any sequence of changes, by any route, including one that's added later:
- An approved permit is within its crane's table as it is now, and isn't canceled. It has an approver,
  or two different ones at or above the share, and none of them is its requester.
- A permit that's refused, canceled or superseded stays so.
- Requests, approvals and cancellations are saved in the caller's own name, with the time of the
  change, and none is edited or removed. Only a planner requests, and only an approver approves.
- Only its owner changes a crane, and none is renamed. Only the admin changes people.

Of each change that today's routes make:
- A planner's request for a known crane is saved with the radius and weights that it was given.
- A pending permit takes the approval of any approver who didn't request it and hasn't yet approved
  it, and is approved as soon as it has enough.
- A pending or approved permit can be canceled by its requester, an approver or the crane's owner,
  and by nobody else.
- An owner's new crane is accepted unless a crane of theirs is found under that name, and it replaces
  no other. Which names count as the same is only tested.
- An owner's table is saved as it was given. A different one supersedes that crane's pending and
  approved permits, and changes no other permit's status.
- A person has just the roles that the admin last gave them. The hash of a replaced or revoked token
  is overwritten, and a hash only ever finds the person whose row has it.
- The reply has the stored permit's or crane's own numbers, names, times and status. `GET` of one,
  and the list of permits, build theirs by the same function.
- No reply or refusal of a change to a crane or a permit depends on another person's roles or token,
  or on whether they're enrolled.

**Where the proofs stop.** That last list is about the `save_` functions, and the values that they
take and return. Reading a request into those values, passing them on, and writing the reply's JSON
are only tested. A change that they accept can still be turned away by a quota or a full store. The
list before it is about data that this server saved, starting from an empty store, and doesn't cover
files that were edited by hand. No proof says that a call finishes or doesn't panic.

## What's only tested, or checked at run time

Tests cover:
- The whole server against a plain model, on generated actions, and a permit's and a crane's whole JSON.
- That each stored rule refuses a change that breaks it, since one that allowed too much would be
  proved too.
- Hashing a token, that a live one signs in, that a revoked one can't finish a waiting change, and that
  no token reaches the log or the disk, even if it's sent in a path.
- Which rows a list has and in what order, and that no `GET` tells anyone but the admin who else is
  enrolled.
- Simultaneous callers, and keeping what was acknowledged through crashes and disk faults.
- Canceling, lowering a 1,000-row table, and taking away a token or a role when the store is full. The
  disk is a simulated one, and the memory is the built server's. On a full disk these can still fail
  once its reserve is used up, as NOTES.md explains.

Ranges, quotas and the uniqueness of crane names are checked on every call.
