# Reviews

## 2027-01-06, of 71d57ec

### Bug
**A repeated approval signs for a window that its approver never saw.** Crane A takes 10,000 kg at 5 m
and 4,000 kg at 20 m, with a share of 80.

1. Pat requests 1,000 kg and 200 kg of rigging at 12.5 m, for 08:00 to 09:00 UTC on 2027-03-01.
2. Ann sends `POST /permits/:id/approve` with `Idempotency-Key: k1`, and gets 200 and `scheduled`.
3. Pat moves the permit to 22:00 to 23:00. It's `pending`, and Ann's approval is voided.
4. Ann's client sends step 2 again, with the same key, as it would if the reply had been lost.

- **The right answer** is 409, with the permit still `pending`. README.md and NOTES.md both say that an
  approval's repeat gets 409, and rule 11 forbids approving a permit outside the window that was signed
  for. Ann decided once, about 08:00 to 09:00.
- **The program** answers 200 and `scheduled`, with a new approval in Ann's name for 22:00 to 23:00. If
  the new window has begun, it answers `approved`. It does the same with no key, and for a lift that
  needs two approvers, if both repeat.

NOTES.md's second open question mentions this retry. It's listed as a bug because README.md tells
callers that the repeat is refused.

### For the owner to decide
README.md or NOTES.md names each of these gaps. I saw each happen, the last two on a simulated disk
or clock.

1. **A planner can change the window under an approver.** Ann reads a permit for one hour, Pat moves it
   to 22 hours that begin now, and Ann's first approval makes it `approved`. That happens even if her
   body has the `starts_at` and `ends_at` that she read. This is NOTES.md's second open question.
2. **An approval whose body is `{"approve": false}` approves the lift,** since the body is ignored.
3. **A late repeat of a move undoes a newer one, even under its key.** Pat moves to X and then to Y, and
   Y is signed. The repeat of the first move gets 200, gives up Y and voids the approval. The ticket asks
   for the key to be ignored, but README.md's "Nor does a move" reads as if a repeat were always harmless.
4. **Extending a lift that's under way by a minute makes it `pending`,** and completing it gets 409 until
   it's signed again. This is NOTES.md's first open question.
5. **An expired permit can become `approved` again,** against rule 8. With a full disk, a permit for 07:00
   to 08:00 showed `expired` at 08:00, and `approved` once the clock was set back to 07:30. On a disk that
   takes 3 s, one that was extended in its last moment, within its signed window, showed `expired` and
   then `approved`.
6. **A clock that's briefly fast expires permits for good.** After a minute at 23:00, and a correction to
   07:05, a signed permit for 14:00 stayed `expired`, couldn't be moved, and its slot could be booked.

### Tried, with no bug
- The edges of capacity, share and radius, odd numbers and JSON, and 28 odd windows in both requests and
  moves, including leap seconds, year 9999 and 24 hours plus a microsecond.
- 12,500 random requests, moves, approvals, cancellations and table changes, against a model of my own,
  with the schedule read in pages.
- Twelve callers at once for a minute, on windows of a fraction of a second, with six `kill -9`s. No
  acknowledged move or approval was lost, no schedule overlapped, and no ended permit changed.
- Strangers, other planners, a former owner, reused keys, bad filters and long paths.
- Full memory and a full disk, each with an expiry, a restart and a cancellation, and a clock set back 30 s.
- README.md's example, test/largest.py and slow/many_ended.py. With 100,000 ended permits, a restart took
  0.4 s and a search by status 0.06 s.

I didn't try damaged data files or a copy-on-write disk, or run the tests of older builds' data.
