// Scenes about reading a permit as its window ends, on a disk that's slow or full.
import tasks
import server/scenarios {
  Reply, checkpoint, power_loss, server_log, set_disk_fault, start, stored_rows, wait,
}
import ./helpers {
  Site, book, book_and_approve, cancel, complete, during, is_refused, move, open_at_seven, path_of,
  paths_in, register, bookings_of, set_clock, table_json, with_server,
}

test "a permit that's completed at the last moment is never shown as expired" with scenarios {
  with_server(() => {
    site = open_at_seven()
    path = book_and_approve(site, during("07:00", "08:00"))
    set_clock("07:59:59")
    wait(800ms)

    // The window ends while the completion is on its way to the disk.
    set_disk_fault(:slow(500ms))
    seen = tasks.map_index(5, i => {
      if i == 0 { return complete(site.pat, path).text_at("status") }
      wait(300ms)
      if i <= 2 {
        site.status_of(path)
      } else {
        site.pat.get("/permits").text_at("permits.0.status")
      }
    })

    expect seen == List.filled(5, "completed")
  })
}

test "a permit that's extended at the last moment is never shown as ended" with scenarios {
  with_server(() => {
    site = open_at_seven()
    path = book_and_approve(site, during("07:00", "08:00"))
    set_clock("07:59:59")
    wait(800ms)

    // The old window ends while the move is on its way to the disk.
    set_disk_fault(:slow(500ms))
    _ = tasks.map_index(3, i => {
      if i > 0 { wait(300ms) }
      match i {
        0 => expect move(site.pat, path, during("07:00", "09:00")).status() == 200
        1 => expect site.status_of(path) == "pending"
        else => expect bookings_of(site) == [path]
      }
    })

    wait(5s)
    expect site.status_of(path) == "pending"
  })
}

test "a read that waits for another permit doesn't show this one as expired" with scenarios {
  with_server(() => {
    site = open_at_seven()
    _ = book(site.with_other_crane(), during("07:00", "08:00"))
    path = book_and_approve(site, during("07:00", "09:00"))
    _ = move(site.pat, path, during("07:00", "08:00:01"))
    set_clock("07:59:55")
    set_disk_fault(:slow(1.2s))
    wait(5s)

    _ = tasks.map_index(3, i => {
      wait(if i == 0 { 900ms } else { 50ms })
      match i {
        0 => expect move(site.pat, path, during("07:00", "09:00")).text_at("status") == "approved"
        1 => expect site.ann.get(path).text_at("status") == "approved"
        else => expect site.ann.get("/permits").text_at("permits.0.status") == "approved"
      }
    })
  })
}

test "a completion that takes 3 seconds to save isn't shown as an expiry" with scenarios {
  with_server(() => {
    site = open_at_seven()
    path = book_and_approve(site, during("07:00", "08:00"))
    set_clock("07:59:55")
    set_disk_fault(:slow(3s))
    wait(4.8s)

    _ = tasks.map_index(3, i => {
      if i > 0 { wait(300ms) }
      match i {
        0 => expect complete(site.pat, path).status() == 200
        1 => expect site.status_of(path) == "completed"
        else => expect site.ann.get("/permits").text_at("permits.0.status") == "completed"
      }
    })
  })
}

test "on a full disk, an expiry is still shown" with scenarios {
  with_server(() => {
    site = open_at_seven()
    path = book_and_approve(site, during("07:00", "08:00"))
    if each(true, false) { site.fill_disk() } else { set_disk_fault(:full) }
    set_clock("08:00:01")
    expect site.status_of(path) == "expired"
    expect site.ann.get("/permits").text_at("permits.0.status") == "expired"
    expect site.ann.get("{site.crane}/schedule").json_at("permits") == "[]"
  })
}

table Sync | takes: Duration {
  usual    | 5ms
  slow     | 200ms
  slower   | 1.2s
  too_slow | 3s
  stuck    | 25s
}

// What's done in a window's last moment, and the status that it leaves if it's saved.
table Change | status: Str {
  nothing    | "expired"
  completion | "completed"
  stop       | "canceled"
  extension  | "approved"
  overrun    | "pending"
  new_table  | "superseded"
}

type Read = permit | list | list_of_crane | list_of_expired | schedule
type Millis = Int where 1 <= it <= 3_000
type Count = Int where 0 <= it <= 12

fn send_change(site: Site, path: Str, change: Change) -> Reply? {
  match change {
    :nothing => none
    :completion => complete(site.pat, path)
    :stop => cancel(site.ann, path)
    :extension => move(site.pat, path, during("07:00", "09:00"))
    :overrun => move(site.pat, path, during("07:00", "10:00"))
    :new_table => site.olga.put("{site.crane}/table", table_json(3_000))
  }
}

// Whether a read tells its reader that the newest permit has expired, or none if it gets 503. A
// schedule can only say that the permit has ended.
fn shows_expiry(site: Site, path: Str, kind: Read) -> Bool? {
  reply = site.ann.get(match kind {
    :permit => path
    :list => "/permits"
    :list_of_crane => "/permits?crane_id={site.crane.trim_prefix("/cranes/")}"
    :list_of_expired => "/permits?status=expired"
    :schedule => "{site.crane}/schedule"
  })

  if reply.status() == 503 { return none }

  match kind {
    :permit => reply.text_at("status") == "expired"
    :list | :list_of_crane => reply.text_at("permits.0.status") == "expired"
    :list_of_expired => paths_in(reply).has(path)
    :schedule => not paths_in(reply).has(path)
  }
}

// Books other cranes until 08:00. Then it returns an approved permit that ends a second later, and
// was signed until 09:00.
fn book_last_to_end(site: Site, others: Int) -> Text {
  for i in 0..others {
    crane = "/cranes/{register(site.olga, "{i}").text_at("id")}"
    expect book(Site { ..site, crane }, during("07:00", "08:00")).status() == 201
  }

  path = book_and_approve(site, during("07:00", "09:00"))
  expect move(site.pat, path, during("07:00", "08:00:01")).status() == 200
  path
}

const last_end_ms = 1_803_888_001_000  // 08:00:01
const read_times = [1.95s, 2.05s, 2.5s, 3.001s, 3.1s, 4s, 5.5s, 9s]

// Times count from 07:59:58, so the other windows end at 2s, and this one at 3s.
fn read_around_the_end(sync: Sync, is_full: Bool, others: Int, change: Change, lead: Duration) {
  with_server(() => {
    site = open_at_seven()
    path = book_last_to_end(site, others)
    if is_full { site.fill_disk() }
    set_clock("07:59:55")
    set_disk_fault(:slow(sync.takes), optional: true)
    wait(3s)

    reads = read_times.flat_map(time => Read.all.map(kind => (time, kind)))
    (seen, is_accepted) = tasks.all(
      () => tasks.map(reads, ((time, kind)) => {
        wait(time)
        shows_expiry(site, path, kind)
      }),
      () => {
        wait(3s - lead)
        send_change(site, path, change) is some(reply) and reply.status() == 200
      },
    )

    set_disk_fault(:ok)
    wait(1m)

    // Unlike the other changes, a new table gets 200 even if its turn comes after the end.
    // Its time isn't saved if the expiry already was.
    is_late = change is :new_table
      and not stored_rows("replaced_at")
        .any(row => row.value.to_int() is some(ms) and ms < last_end_ms)
    status = if is_accepted and not is_late { change.status } else { "expired" }
    expect site.status_of(path) == status
    for i, (time, kind) in reads {
      if seen[i] is none { expect sync is :too_slow | :stuck }
      if seen[i] == true {
        expect status == "expired" or (kind is :schedule and status is not "approved" | "pending")
      }

      if seen[i] == false { expect status != "expired" or time < 3s }
    }
  })
}

test "however slow or full the disk, a read shows just the expiries that happened" (
  sync: Sync,
  is_full: Bool,
  others: Count,
  change: Change,
  lead_ms: Millis,
) with scenarios {
  set_time_limit(120s)
  read_around_the_end(sync, is_full, others, change, Duration.from_ms(lead_ms))
}

// Few drawn cases are this close to the end.
test "no change from a window's last tenth of a second is shown as an expiry" with scenarios {
  set_time_limit(120s)
  read_around_the_end(each(Sync.slower, :too_slow), each(false, true), 1, each(Change.all), 100ms)
}

test "an expiry that was shown on a slow disk outlasts a power loss and a clock set back"
    with scenarios {
  with_server(() => {
    site = open_at_seven()
    path = book_last_to_end(site, each(0, 5))
    set_clock("07:59:58")
    set_disk_fault(:slow(3s))
    wait(3.1s)
    expect shows_expiry(site, path, each(Read.all)) == true

    power_loss()
    set_disk_fault(:ok)
    set_clock("07:30")
    start([])
    expect site.status_of(path) == "expired"
  })
}

fn time_taken(work: fn()) -> Duration {
  began = checkpoint().at
  work()
  Duration.from_ms(checkpoint().at - began)
}

test "on an ordinary disk or a full one, a read waits for one save at most" with scenarios {
  with_server(() => {
    site = open_at_seven()
    one_write = time_taken(() => { _ = book(site, during("10:00", "11:00"), 9_000) })
    path = book_last_to_end(site, 20)
    if each(false, true) { site.fill_disk() }
    set_clock("08:00:01")
    expect time_taken(() => { expect shows_expiry(site, path, each(Read.all)) == true })
      <= one_write + 2ms
  })
}

test "on a disk that's stuck, only a read that can't tell gets 503" with scenarios {
  with_server(() => {
    site = open_at_seven()
    (ending, other) = (book_last_to_end(site, 0), site.with_other_crane())
    lasting = book_and_approve(other, during("07:00", "09:00"))
    set_clock("07:59:58")
    set_disk_fault(:slow(25s))
    wait(4s)

    expect is_refused(site.ann.get(ending), 503, "unsettled")
    expect site.status_of(lasting) == "approved" and bookings_of(other) == [lasting]
  })
}

test "a list is answered while windows end faster than the disk can save them" with scenarios {
  with_server(() => {
    site = open_at_seven()
    clocks = List.filled_by(31, second => "08:00:{second.zero_pad(2)}")
    paths = List.filled_by(30, i => path_of(book(site, during(clocks[i], clocks[i + 1]))))
    set_clock("07:59:58")
    set_disk_fault(:slow(3s))
    wait(4.5s)

    expired = paths_in(site.ann.get("/permits?status=expired")).reversed()
    expect expired.size >= 2 and expired == paths[..expired.size]
  })
}

test "once a full disk has room, its expiries are saved, and reads wait for new ones again"
    with scenarios {
  with_server(() => {
    site = open_at_seven()
    first = book_and_approve(site, during("07:00", "08:00"))
    set_disk_fault(:full)
    set_clock("09:00")
    expect site.status_of(first) == "expired"

    since = checkpoint()
    wait(10m)
    expect server_log(since.heard).size < 20

    set_disk_fault(:ok)
    wait(2s)
    set_clock("07:30")
    expect site.status_of(first) == "expired"

    second = book_and_approve(site, during("07:00", "08:00"))
    set_clock("07:59:59")
    set_disk_fault(:slow(3s))
    _ = tasks.map_index(4, i => {
      if i == 0 {
        expect complete(site.pat, second).status() == 200
      } else {
        wait(1.1s)
        expect site.status_of(second) == "completed"
      }
    })
  })
}

test "whatever fails, a permit that was shown as expired stays so" with scenarios {
  with_server(() => {
    site = open_at_seven()
    path = book_and_approve(site, during("07:00", "08:00"))
    set_clock("07:59:59")
    wait(990ms)
    replies = simulate(() => tasks.map_index(2, i => {
      if i == 0 { return complete(site.pat, path) }
      wait(10ms)
      site.ann.get(path)
    }))

    wait(1s)
    status = site.status_of(path)
    if replies[0].end is :status(200) { expect status == "completed" }
    if replies[1].end is :status(200) { expect replies[1].text_at("status") == status }
  })
}
