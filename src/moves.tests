// Scenes about moving a permit's window. Those that are numbered are the cases of the ticket that
// asked for it.
import server/scenarios
import ./diary { reopen_at_seven, schedule_of }
import ./main { with_old_store }

// The last build before there were moves wrote this store, and this is how it listed its permits.
// One is pending, for 08:00 to 09:00, and one is scheduled, for 12:00 to 13:00.
const old_store = embed "../test/before_moves/data/"
const old_permits: Str = embed "../test/before_moves/permits.json"

test "case 8: permits from before there were moves are as they were" with scenarios {
  with_old_store(old_store, () => {
    site = reopen_at_seven()
    expect site.pat.get("/permits").body == old_permits.replace("\n", "")
    expect schedule_of(site).size == 2
  })
}
