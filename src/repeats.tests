// Scenes about a move that arrives again under its Idempotency-Key. The numbered one is a case of
// the ticket that had a move keep its key.
import server/scenarios { Reply, TestClient, power_loss, start }
import ./diary { book, open_at_seven }
import ./main { Site, approve_for, during, is_refused, move, path_of, with_server }
import ./moves { is_unchanged }

fn pat_under(site: Site, key: Str) -> TestClient { site.pat.with_header("idempotency-key", key) }

fn is_already_done(reply: Reply) -> Bool { is_refused(reply, 409, "already_done") }

test "case 5: a late repeat of a move doesn't undo a newer one" with scenarios {
  with_server(() => {
    site = open_at_seven()
    path = path_of(book(site, during("08:00", "09:00")))
    (first, second) = (during("10:00", "11:00"), during("14:00", "15:00"))
    expect move(pat_under(site, "m1"), path, first).status() == 200
    expect move(pat_under(site, "m2"), path, second).status() == 200
    signed = approve_for(site.ann, path, second)
    expect signed.text_at("status") == "scheduled" and signed.int_at("moves.size") == 2

    expect is_already_done(move(pat_under(site, "m1"), path, first))
    power_loss()
    start([])
    expect is_already_done(move(pat_under(site, "m1"), path, first))
    expect is_unchanged(site, signed)

    keyless = move(site.pat, path, first)
    expect keyless.text_at("status") == "pending" and keyless.int_at("moves.size") == 3
  })
}
