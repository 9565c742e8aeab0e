# Notes

## Open questions
1. Should a late repeat of a voided approval sign again, if the permit has been moved back to the window
   that it names? It does today. An approval ignores its key, so the desk can't tell the repeat from a new
   decision, and its approver did mean that window. Stopping it would take keeping the key, as a move does.

## Rules that must always hold
1. No lift is permitted if the object and its rigging together weigh more than the crane's table
   allows at that radius. Between two rows, the lower capacity counts.
2. No lift is permitted at a radius outside the table.
3. No permit is approved without an approver, or without two different ones if the load is at or
   above the owner's share of capacity.
4. Nobody approves their own request, and nobody approves in another's name.
5. Only its owner changes a crane's table, and no permit stands on a table that has been replaced.
6. A request or an approval that was acknowledged is never lost or rewritten.
7. A permit shows what was asked for and signed, and when.
8. A permit that has ended keeps that status, whatever happens later.
9. A token is never logged or saved, and only its hash is kept.
10. No two open permits on one crane ever have overlapping windows, even when requests or moves
    arrive together.
11. No permit is approved outside the window that its approvers signed for.
12. A move that's turned away changes nothing, so the planner keeps the slot that they had.
13. A permit shows every window that it has had, and who moved it when.
14. An approval is only saved for the window that its approver named, or, if they named none, for a
    permit that has never been moved.
15. A move that's repeated under its key, within a day, is made only once.
16. A slow disk never makes a permit show `expired` and then anything else.

## Other rules
- A radius is 0 to 10,000 m, with at most three decimals. Weights are whole kilograms, up to a
  billion, and an object weighs at least 1. The share is a whole percentage, from 0 to 100. Anything
  else gets 400, and nothing is rounded.
- `rigging_kg` has to be sent, even when it's 0.
- A window includes its start and excludes its end. It lasts at most 24 hours, and has to end later
  than now by the server's clock. A bad one gets 400, even if the lift would have been refused.
  Its times are kept to the microsecond, and finer digits are dropped. An offset needs its colon.
- An expiry is saved just after the window ends, or at the next start. From then on it's final, so
  permits that a fast clock expired stay expired once it's put right.
- A read waits for that save if it could show the permit: a read of that one, of its crane's schedule or
  list, or of the list of all. After 10 seconds on a slow or failing disk, it gets 503 `unsettled`. A
  read that waited gives each status as it was at some moment since the read arrived.
- A full disk or full memory puts that save off. A read then only waits for the changes that came
  before, and until the save is made, setting the clock back reopens the permit.
- A pending, scheduled or approved permit is open, and holds its crane until it ends. A request that
  overlaps one gets 409, isn't saved, and doesn't count toward the quota. A refused lift is saved
  whether or not the crane is booked, and holds nothing.
- Only its requester moves a permit, while they're a planner and it's open, and at most 20 times. The
  new window follows a request's rules, and may overlap only the permit's own. A move doesn't count
  toward the quota.
- A move is checked in this order: a malformed window (400), its key, a window that's over (400), an
  unknown permit (404), the caller (403), `already_ended`, the window that it already has (200, and no
  change), `too_many_moves`, `crane_booked`.
- An approval counts for as long as the permit's window stays inside the one that it had when the
  approval was given. A voided one stays on show, and moving back doesn't revive it. Its approver may
  sign again.
- A permit that's moved while someone pages through a schedule may be on two pages, or on none.
- Only an approved permit can be completed, by those who may cancel it.
- A permit that was saved before there were windows has none. If it was pending or approved, it's
  expired.
- A load exactly at capacity is allowed, with two approvers.
- A table has 1 to 1,000 rows, in any order, and no radius twice. Capacity may rise with the radius.
- A capacity of 0 refuses every lift there, which is how an owner takes a crane out of service.
  Cranes can't be deleted, renamed or handed over.
- Sending the same table again changes nothing. Going back to an earlier one revives no permit.
- Only a crane's current table is kept. Each permit keeps the version, capacity and share that it was
  checked against.
- A permit takes no more approvals than it needs. An approver says no by canceling.
- An approval's body is empty, `{}`, or just `starts_at` and `ends_at`, whatever its content type.
  Anything else gets 400, even nulls or only spaces, before the caller's role or the permit is looked
  at. A cancellation's and a completion's body is ignored.
- `window_changed` is an approval's last check. Any two times that aren't the permit's get it, even if
  they couldn't be a window. They're compared to the microsecond.
- A crane's owner may approve a lift on it, if they're an approver too and didn't request it.
- An approval outlasts its approver's role or token. After a stolen token, someone has to cancel the
  permits that it approved, including pending ones, where it still counts as the first of two.
- Someone who has lost the owner role can't change their cranes, or cancel or complete as their owner.
  The admin reaches a departed owner's crane by replacing their token.
- The admin vouches that two names are two people. Everyone who is signed in reads every crane and
  permit, and only the list of people is hidden.
- An approval ignores `Idempotency-Key`, so a repeat is judged afresh, and never gets an "approved"
  that's stale. So do a cancellation and a completion, so that no limit on keys can refuse them.
- A move that got 200 has used its key, even if the permit already had that window, so on a full store
  that one can get 507 too. A move that was turned away hasn't.
- Any other repeat under a key, within a day, changes nothing and gets the first reply, or 409 if that
  wasn't kept. Its status or table may be out of date. A caller's 100,001st key in a day gets 429, and
  in full memory their 1,001st may get 507. The same call then works without a key.
- A person's name is 1 to 64 of a-z, 0-9, '.', '-' and '_', and begins with a letter. It never
  changes and is never freed. Someone who leaves has their token revoked.
- A crane's name is up to 200 bytes, has to show something, and is kept as it was typed. It has to
  differ from its owner's other cranes' by more than case, the kind or number of spaces, or
  characters that don't show. I, i, İ and ı count as one letter, and a blank braille cell (U+2800) as a
  space. Cranes that were saved before any of these rules keep their names.
- An owner has at most 1,000 cranes, and a planner makes at most 1,000 requests in a UTC day,
  counting refused ones. Past either, they get 409. A body is at most 64 KiB.
- The log names the person, crane or permit in a change's path only once the change is saved, since a
  refused path could hold a token.
- When the memory or the disk is full, new cranes, requests, moves and approvals get 507. Canceling or
  completing a permit, lowering a table's capacities and taking away a token or a role still work,
  until the store's small reserve is used up. They share it, and about 80 changes of a 1,000-row table
  use it all. A table that gains many rows may get 507, and so may every write on a file system that
  can't reuse the reserve, such as one that copies on write.
