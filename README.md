# Lift Permit Desk

An HTTP service that checks crane lift requests against owners' capacity tables, and requires a
second, independent approver for lifts near the limit.

## Run it

    stet build
    export ADMIN_TOKEN=$(openssl rand -hex 32)
    tmp/main &

It listens on http://127.0.0.1:8080 and keeps its data in data/. Set HOST, PORT or DATA to change
those. Tokens travel in the clear, so put a TLS proxy in front before other machines call it.

The admin enrolls people, an owner enters a crane, and a planner asks to lift 3,200 kg at 12.5 m.
That's between the rows, so the capacity is 4,000 kg. The load is 80% of it, and takes two approvers.

    post() { curl -s "127.0.0.1:8080$2" -H "Authorization: Bearer $1" --json "$3"; echo; }
    field() { python3 -c "import json, sys; print(json.load(sys.stdin)['$1'])"; }
    enroll() { post "$ADMIN_TOKEN" /people "{\"name\":\"$1\",\"roles\":[\"$2\"]}" | field token; }
    olga=$(enroll olga owner); pat=$(enroll pat planner)
    ann=$(enroll ann approver); bo=$(enroll bo approver)

    crane=$(post "$olga" /cranes '{"name": "Tower 1", "table": {"second_approver_percent": 80,
      "rows": [{"radius_m": 5, "capacity_kg": 10000}, {"radius_m": 20, "capacity_kg": 4000}]}}' | field id)
    permit=$(post "$pat" "/cranes/$crane/permits" \
      '{"radius_m": 12.5, "object_kg": 3000, "rigging_kg": 200}' | field id)
    post "$ann" "/permits/$permit/approve" '' | field status    # pending
    post "$bo" "/permits/$permit/approve" '' | field status     # approved

## Routes

Send `Authorization: Bearer TOKEN`. A person has one token, and any of the roles `owner`, `planner`
and `approver`. The admin has none of them.

| Route | Who | What it does |
|-|-|-|
| `POST /people` | the admin | Takes `name` and `roles`, and shows the person's `token` once |
| `GET /people` | the admin | Lists people |
| `PUT /people/:name/roles` | the admin | Takes `roles` |
| `POST /people/:name/token` | the admin | Replaces their token |
| `DELETE /people/:name/token` | the admin | Revokes it |
| `GET /me` | a person | Shows their name and roles |
| `POST /cranes` | an owner | Takes `name` and `table` |
| `PUT /cranes/:id/table` | its owner | Takes `rows` and `second_approver_percent` |
| `GET /cranes`, `GET /cranes/:id` | anyone signed in | Lists cranes, or shows one with its table |
| `POST /cranes/:id/permits` | a planner | Takes `radius_m`, `object_kg` and `rigging_kg` |
| `POST /permits/:id/approve` | an approver | Adds their approval |
| `POST /permits/:id/cancel` | its requester, an approver or the crane's owner | Ends a pending or approved permit |
| `GET /permits`, `GET /permits/:id` | anyone signed in | Lists the newest first, by `crane_id` and `status` if given, or shows one |
| `GET /healthz` | anyone | Says that the server is ready |

A list takes `limit` (up to 200), and `from`, which is the previous page's `next`. An error is
`{"error": CODE, "message": TEXT}`. Retry a request under one `Idempotency-Key` to save it only once.

**Only the status `approved` permits a lift,** so read it just before lifting. A 201 only means that
the request was recorded, even if it was refused.

| `status` | Meaning |
|-|-|
| `refused` | Its `verdict` is `overweight` or `outside_table`. It can never be approved |
| `pending` | It has fewer `approvals` than `approvals_needed` |
| `approved` | The lift may go ahead |
| `canceled` | Someone stopped it, for good |
| `superseded` | The crane's table has changed since the request |

**Any change to a table, or to its share, supersedes that crane's pending and approved permits,**
even if the lift would still pass. The approvers judged it by the old table, so the planner asks again.

## What's proved

These hold for every input and every sequence of changes, trusting the library that stores the rows.

- The capacity at a radius is that of its row, or the lower of the two rows around it. There's none
  before the first row or past the last.
- A lift is refused exactly when it's outside the table, or the object and rigging together are over
  capacity. Otherwise it needs two approvers exactly when it's at or above the owner's share.
- A passed load is within the nearest row on each side, and adding weight never eases the verdict.
- An approved permit is within its crane's table as it is now, and isn't canceled. It has an approver,
  or two different ones at or above the share, and none of them is its requester.
- A pending permit takes the approval of anyone who didn't request it and hasn't yet approved it, and
  is approved as soon as it has enough.
- Requests, approvals and cancellations are saved in the caller's own name, and no route edits or
  removes one. Only its owner changes a crane, and only the admin changes people.

## What's only tested, or checked at run time

Tests cover matching a token to its person and roles, who may cancel, saving the numbers that were
sent, what replies and lists show, simultaneous callers, and keeping what was acknowledged through
crashes and disk faults. Ranges and quotas are checked on every call.
