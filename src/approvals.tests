// Scenes about what an approver says in an approval's body. Those that are numbered are the cases
// of the ticket that had them name a window.
import server/scenarios
import ./diary { book, open_at_seven }
import ./main { approve_for, during, is_refused, path_of, today_at, with_server }
import ./moves { is_unchanged }

test "case 4: saying no approves nothing" with scenarios {
  with_server(() => {
    site = open_at_seven()
    window = during("07:00", "08:00")
    p = book(site, window)
    path = path_of(p)
    bodies: List<Text> = [
      `{"approve": false}`,
      "NO",
      "\{\"starts_at\":\"{today_at("07:00")}\"}",
      "\{{window},\"approve\":false}",
    ]
    for body in bodies { expect site.ann.post("{path}/approve", body).status() == 400 }

    expect is_unchanged(site, p)
    canceled = site.ann.post("{path}/cancel", `{"reason": "wind"}`)
    expect canceled.status() == 200 and canceled.text_at("status") == "canceled"
    expect is_refused(approve_for(site.bo, path, during("09:00", "10:00")), 409, "not_pending")
  })
}
