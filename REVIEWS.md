# Reviews

## 2027-01-06, of 71d57ec

### Bug
**A repeated approval signs for a window that its approver never saw.** Crane A takes 10,000 kg at 5 m
and 4,000 kg at 20 m, with a share of 80.

1. Pat requests 1,000 kg and 200 kg of rigging at 12.5 m, for 08:00 to 09:00 UTC on 2027-03-01.
2. Ann sends `POST /permits/:id/approve` with `Idempotency-Key: k1`, and gets 200 and `scheduled`.
3. Pat moves the permit to 22:00 to 23:00. It's `pending`, and Ann's approval is voided.
4. Ann's client sends step 2 again, with the same key, as it would if the reply had been lost.

- **The right answer** is 409, with the permit still `pending`. README.md and NOTES.md both say that an
  approval's repeat gets 409, and rule 11 forbids approving a permit outside the window that was signed
  for. Ann decided once, about 08:00 to 09:00.
- **The program** answers 200 and `scheduled`, with a new approval in Ann's name for 22:00 to 23:00. If
  the new window has begun, it answers `approved`. It does the same with no key, and for a lift that
  needs two approvers, if both repeat.

NOTES.md's second open question mentions this retry. It's listed as a bug because README.md tells
callers that the repeat is refused.

### For the owner to decide
README.md or NOTES.md names each of these gaps. I saw each happen, the last two on a simulated disk
or clock.

1. **A planner can change the window under an approver.** Ann reads a permit for one hour, Pat moves it
   to 22 hours that begin now, and Ann's first approval makes it `approved`. That happens even if her
   body has the `starts_at` and `ends_at` that she read. This is NOTES.md's second open question.
2. **An approval whose body is `{"approve": false}` approves the lift,** since the body is ignored.
3. **A late repeat of a move undoes a newer one, even under its key.** Pat moves to X and then to Y, and
   Y is signed. The repeat of the first move gets 200, gives up Y and voids the approval. The ticket asks
   for the key to be ignored, but README.md's "Nor does a move" reads as if a repeat were always harmless.
4. **Extending a lift that's under way by a minute makes it `pending`,** and completing it gets 409 until
   it's signed again. This is NOTES.md's first open question.
5. **An expired permit can become `approved` again,** against rule 8. With a full disk, a permit for 07:00
   to 08:00 showed `expired` at 08:00, and `approved` once the clock was set back to 07:30. On a disk that
   takes 3 s, one that was extended in its last moment, within its signed window, showed `expired` and
   then `approved`.
6. **A clock that's briefly fast expires permits for good.** After a minute at 23:00, and a correction to
   07:05, a signed permit for 14:00 stayed `expired`, couldn't be moved, and its slot could be booked.

### Tried, with no bug
- The edges of capacity, share and radius, odd numbers and JSON, and 28 odd windows in both requests and
  moves, including leap seconds, year 9999 and 24 hours plus a microsecond.
- 12,500 random requests, moves, approvals, cancellations and table changes, against a model of my own,
  with the schedule read in pages.
- Twelve callers at once for a minute, on windows of a fraction of a second, with six `kill -9`s. No
  acknowledged move or approval was lost, no schedule overlapped, and no ended permit changed.
- Strangers, other planners, a former owner, reused keys, bad filters and long paths.
- Full memory and a full disk, each with an expiry, a restart and a cancellation, and a clock set back 30 s.
- README.md's example, test/largest.py and slow/many_ended.py. With 100,000 ended permits, a restart took
  0.4 s and a search by status 0.06 s.

I didn't try damaged data files or a copy-on-write disk, or run the tests of older builds' data.

## 2027-01-06, of 89ffcb6

The code hasn't changed since the review above, so its bug is still open. This one looked elsewhere.

### Bugs
**1. A permit shows `expired` and then `approved`, though its save took less than 2 seconds.** It happens
when another permit's window ended just before. I ran the built server with each disk sync slowed to
1.2 s, by `strace -f -p PID -e inject=fsync,fdatasync:delay_exit=1200000`. T is a whole second.

1. Crane A has a permit that ends at T. Crane B has P, which was signed up to T + 1 hour, and then cut
   short to end at T + 1 s.
2. At T + 0.05 s, Ann sends `GET /permits/P`.
3. At T + 0.9 s, Pat moves P's end back to T + 1 hour. At T + 2.4 s that gets 200 and `approved`.

- **The right answer** to Ann is `approved`, since P never expired. Rule 8 says that an ending is final.
  README.md and NOTES.md only make an exception for a save that takes over 2 seconds, and this one took
  1.5 s. Without the permit on A, Ann does get `approved`.
- **The program** answers Ann at T + 2.05 s with `expired`, and every later read says `approved`. A crew
  that believed her would stop a permitted lift. If Pat completes P in step 3, it shows `expired` and then
  `completed`.

A faster disk will do if more windows end at T. With 100 of them and 0.3 s syncs, or 998 and 0.2 s syncs,
a read at T + 0.2 s showed `expired` for a permit that ended at T + 2 s, and whose move at T + 1.95 s was
saved in under 0.6 s. I didn't see it with 0.05 s syncs, or on an unslowed disk.

**2. An owner can enter a crane twice, under Turkish names that differ only in case.** This one is minor.
Olga has `Kırmızı vinç`, which takes 4,000 kg at 20 m, and enters `KIRMIZI VİNÇ` with 1,000 kg.

- **The right answer** is 409 `name_taken`. NOTES.md says that her names have to differ by more than case,
  and `Straße` and `STRASSE` do clash.
- **The program** answers 201, and the first crane still passes a lift of 1,200 kg there.

It also takes a name that is only U+2800, a blank braille cell, though a name "has to show something".

### For the owner to decide
I saw each of these happen. README.md or NOTES.md names or implies each.

1. **On a full disk, one owner can leave everyone unable to cancel.** After 91 changes that raised a
   1,000-row table, an approver's cancellation on another crane got 507, and that lift stayed `approved`.
   The disk was simulated.
2. **A stolen token's approval still counts.** Ann's token signs a heavy lift, and the admin revokes it and
   takes her role. Bo's approval alone then makes it `approved`, and the reply gives him no hint.
3. **The admin can sign as both approvers,** by replacing each one's token. The permit names those two,
   against rule 4.
4. **A schedule that's read in pages can leave out an open permit,** if it's moved earlier meanwhile.
5. **A data file that's cut short after a `kill -9` can bring a canceled lift back.** With the last two
   changes cut from data/state.1, the server started, the permit was `approved` again, and a revoked
   token worked. It logs a line if the cut is inside a record, and nothing if it's between two. After a
   clean stop, it refuses to start on such a file. This is the store's own recovery, and README.md says
   that nothing covers edited files, so I don't count it as a bug.

### Tried, with no bug
- Data from the builds at a68e80d, 0c25f48 and 9dbcc24, upgraded through each in turn with 700 random
  actions on each, after clean stops and after kills. Only what README.md says changed, and lists and
  schedules agreed. Each older build then refused the data, and left it intact.
- Each data file removed or emptied, and the journal with a bit flipped at 72 places. The server either
  refused to start or had everything. So it did with the journal cut or zeroed after a clean stop.
- A second server on the same data, data behind a link, a copy of a running store, and data that's
  removed, renamed or overwritten in use. No write was acknowledged and then lost.
- Odd people's names, bad roles, eight enrollments at once under one key, 200 token replacements read on
  other connections, a new `ADMIN_TOKEN`, and tokens in queries, field names and headers, which reached
  neither the log nor the disk.
- Both quotas with sixteen callers at once, the same table with its numbers spelled differently, 12,000
  table changes under keys in 32 MB, and growing a table in full memory.
- 10,000 windows that end at once, with the server up or down. Writes took about 0.01 s, and reads at
  most 2 s.

I didn't try a copy-on-write disk or a real power cut.
