# Notes

## Rules that must always hold
1. No lift is permitted at a radius outside the crane's table, or if the object and its rigging together
   weigh more than the table allows there. Between two rows, the lower capacity counts.
2. No permit is approved without an approver, or without two different ones if the load is at or
   above the owner's share of capacity.
3. Nobody approves their own request, and nobody approves in another's name.
4. An approval is only saved for the window that its approver named, or, if they named none, for a
   permit that has never been moved. No permit is approved outside the window that its approvers
   signed for.
5. Only its owner changes a crane's table, and no permit stands on a table that has been replaced.
6. No two open permits on one crane ever have overlapping windows, even when requests or moves
   arrive together.
7. A request or an approval that was acknowledged is never lost or rewritten.
8. A permit shows what was asked for and signed, every window that it has had, who moved it, and
   when each of those was done.
9. A permit that has ended keeps that status, whatever happens later. So a slow disk never makes one
   show `expired` and then anything else.
10. A move that's turned away changes nothing, so the planner keeps the slot that they had.
11. A move that's repeated under its key, within a day, is made only once.
12. A token is never logged or saved, and only its hash is kept.

## Other rules

### People
- A person's name is 1 to 64 of a-z, 0-9, '.', '-' and '_', and begins with a letter. It never changes
  and is never freed, so someone who leaves has their token revoked. The admin vouches that two names
  are two people.
- Someone who has lost the owner role can't change their cranes. The admin reaches a departed owner's
  crane by replacing their token.
- After a stolen token, someone has to cancel the permits that it approved. That includes pending ones,
  where it still counts as the first of two.
- The log names the person, crane or permit in a change's path only once the change is saved, since a
  refused path could hold a token.

### Cranes and tables
- A crane's name is up to 200 bytes, has to show something, and is kept as it was typed. Characters
  that don't show make no difference between two names. Cranes that were saved under looser rules keep
  their names.
- A crane can't be deleted or handed over. A capacity of 0 refuses every lift there, which is how an
  owner takes one out of service.
- A table has 1 to 1,000 rows, in any order, and capacity may rise with the radius.
- Sending the same table again changes nothing. Only a crane's current table is kept, and each permit
  keeps the version, capacity and share that it was checked against.

### Numbers and limits
- A radius is 0 to 10,000 m, with at most three decimals. Weights are whole kilograms, up to a billion.
  An object weighs at least 1, and `rigging_kg` has to be sent even when it's 0. The share is a whole
  percentage, from 0 to 100. Anything else gets 400, and nothing is rounded.
- A time is kept and compared to the microsecond, and finer digits are dropped. An offset needs its colon.
- An owner has at most 1,000 cranes, and a planner makes at most 1,000 requests in a UTC day. Past
  either, they get 409. Refused lifts count, but moves and requests that were turned away don't.
- A body is at most 64 KiB.

### Permits
- A request with a bad window gets 400, even if its lift would have been refused. A refused lift is
  saved whether or not the crane is booked.
- A load exactly at capacity is allowed, with two approvers.
- A permit takes no more approvals than it needs. A crane's owner may give one, if they're an approver
  too and didn't request it.
- An approval's body is read as JSON whatever its content type, and before the caller's role or the
  permit is looked at. Nulls, or only spaces, get 400. `window_changed` is the last check, and any two
  times that aren't the permit's get it, even if they couldn't be a window.
- A cancellation's and a completion's body is ignored.
- A move is checked in this order: a malformed window (400), its key, a window that's over (400), an
  unknown permit (404), the caller (403), `already_ended`, the window that it already has (200, and no
  change), `too_many_moves`, `crane_booked`.
- Moving a permit back doesn't revive a voided approval, but its approver may sign again.
- A permit that's moved while someone pages through a schedule may be on two pages, or on none.

### Expiry
- An expiry is saved just after the window ends, or at the next start. From then on it's final, so
  permits that a fast clock expired stay expired once it's put right.
- A read waits for that save if it could show the permit: a read of that one, of its crane's schedule or
  list, or of the list of all. After 10 seconds on a slow or failing disk, it gets 503 `unsettled`. A
  read that waited gives each status as it was at some moment since the read arrived.

### Keys
- An approval, a cancellation and a completion ignore `Idempotency-Key`, so a repeat is judged afresh,
  and no limit on keys can refuse them. Any other change uses its key when it succeeds, even a move to
  the window that the permit already has, and not when it's turned away. Its repeat within a day changes
  nothing, and gets the first reply, whose status or table may be out of date, or 409 if that reply wasn't
  kept. A caller's 100,001st key in a day gets 429, and the same call then works without a key.

### A full store
- When the memory or the disk is full, new cranes, requests, moves and approvals get 507. So can a call
  that only has a new key to save, and in full memory a caller's 1,001st key, but those work without one.
  Expiries aren't saved until there's room, so a read only waits for the changes that came before.
- Canceling or completing a permit, lowering a table's capacities and taking away a token or a role still
  work, until the store's small reserve is used up. They share it, and about 80 changes of a 1,000-row
  table use it all. A table that gains many rows may get 507, and so may every write on a file system
  that can't reuse the reserve, such as one that copies on write.
