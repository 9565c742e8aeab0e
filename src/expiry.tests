// Scenes about reading a permit as its window ends, on a disk that's slow or full. Those that are
// numbered are the cases of the ticket that reported a false expiry.
import tasks
import server/scenarios { Reply, set_disk_fault, wait }
import ./diary { book, book_and_approve, open_at_seven, set_clock }
import ./main { complete, during, move, with_server }

test "case 6: a read that waits for another permit doesn't show this one as expired"
    with scenarios {
  with_server(() => {
    site = open_at_seven()
    _ = book(site.with_other_crane(), during("07:00", "08:00"))
    path = book_and_approve(site, during("07:00", "09:00"))
    _ = move(site.pat, path, during("07:00", "08:00:01"))
    set_clock("07:59:55")
    set_disk_fault(:slow(1.2s))
    wait(5s)

    _ = tasks.map_index(3, i => {
      wait(if i == 0 { 900ms } else { 50ms })
      match i {
        0 => expect move(site.pat, path, during("07:00", "09:00")).text_at("status") == "approved"
        1 => expect site.ann.get(path).text_at("status") == "approved"
        else => expect site.ann.get("/permits").text_at("permits.0.status") == "approved"
      }
    })
  })
}

test "case 7: a completion that takes 3 seconds to save isn't shown as an expiry" with scenarios {
  with_server(() => {
    site = open_at_seven()
    path = book_and_approve(site, during("07:00", "08:00"))
    set_clock("07:59:55")
    set_disk_fault(:slow(3s))
    wait(4.8s)

    _ = tasks.map_index(3, i => {
      if i > 0 { wait(300ms) }
      match i {
        0 => expect complete(site.pat, path).status() == 200
        1 => expect site.status_of(path) == "completed"
        else => expect site.ann.get("/permits").text_at("permits.0.status") == "completed"
      }
    })
  })
}

test "case 7: on a full disk, an expiry is still shown" with scenarios {
  with_server(() => {
    site = open_at_seven()
    path = book_and_approve(site, during("07:00", "08:00"))
    if each(true, false) { site.fill_disk() } else { set_disk_fault(:full) }
    set_clock("08:00:01")
    expect site.status_of(path) == "expired"
    expect site.ann.get("/permits").text_at("permits.0.status") == "expired"
    expect site.ann.get("{site.crane}/schedule").json_at("permits") == "[]"
  })
}
