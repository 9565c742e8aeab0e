// Scenes about canceling and completing a permit.
import tasks
import server/scenarios
import ./helpers {
  admin, approve, at_hour, book, book_and_approve, cancel, complete, during, enroll, is_refused,
  is_refused_with, lift_json, open_at_seven, open_site, open_with_one_role_each, path_of, paths_in,
  set_clock, table_json, with_server,
}

test "its requester, an approver or the crane's owner can cancel a permit" with scenarios {
  with_server(() => {
    site = open_site()
    _ = admin().put("/people/pat/roles", `{"roles":["planner"]}`)
    outsider = enroll("otto", ["owner", "planner"])
    for client in [site.pat, site.bo, site.olga] {
      (pending, approved) = (path_of(book(site, at_hour(14))), path_of(book(site)))
      _ = approve(site.ann, approved)
      for path in [pending, approved] {
        expect cancel(outsider, path).status() == 403 and cancel(admin(), path).status() == 403
        expect cancel(client, path).text_at("canceled.by") == client.name
        expect is_refused(cancel(client, path), 409, "already_ended")
        expect is_refused(approve(site.bo, path), 409, "not_pending")
        expect site.status_of(path) == "canceled"
      }
    }

    expect is_refused(cancel(site.pat, path_of(site.ask(lift_json(9_000)))), 409, "already_ended")
  })
}

test "a scheduled permit can be canceled, and stays so past its window" with scenarios {
  with_server(() => {
    site = open_at_seven()
    path = book_and_approve(site, during("08:00", "09:00"))
    expect is_refused(approve(site.bo, path), 409, "not_pending")
    expect cancel(site.olga, path).text_at("status") == "canceled"
    for clock in ["08:30", "09:30"] {
      set_clock(clock)
      expect site.status_of(path) == "canceled"
    }
  })
}

test "an approved permit is completed once, by someone who may cancel it" with scenarios {
  with_server(() => {
    site = open_at_seven()
    path = book_and_approve(site, during("08:00", "12:00"))
    expect is_refused(complete(site.pat, path), 409, "not_approved")

    set_clock("09:00")
    expect complete(enroll("cy", ["planner"]), path).status() == 403
    expect complete(site.pat, "/permits/unknown").status() == 404
    reply = complete(site.pat, path)
    expect reply.status() == 200 and reply.text_at("status") == "completed"
    expect reply.text_at("completed.by") == "pat"
    expect reply.text_at("completed.at").starts_with("2027-03-01T09:00:00.")
    expect is_refused(complete(site.pat, path), 409, "not_approved")
    expect is_refused(cancel(site.pat, path), 409, "already_ended")
    expect book(site, during("09:00", "11:00")).status() == 201

    set_clock("13:00")
    site.set_table(table_json(percent: 75))
    expect site.pat.get(path).body == reply.body
    expect paths_in(site.pat.get("/permits?status=completed")) == [path]
  })
}

test "a cancellation or a completion that's turned away says why" with scenarios {
  with_server(() => {
    site = open_with_one_role_each()
    (path, cy) = (path_of(book(site, during("08:00", "09:00"))), enroll("cy", ["planner"]))
    who_cancels = "only its requester, an approver or the crane's owner can cancel a permit"
    who_completes = "only those who can cancel a permit can complete it"
    expect is_refused_with(cancel(cy, path), 403, "forbidden", who_cancels)
    expect is_refused_with(complete(cy, path), 403, "forbidden", who_completes)
    expect cancel(cy, "/permits/unknown").status() == 404
    expect complete(cy, "/permits/unknown").status() == 404
    expect is_refused_with(complete(site.pat, path), 409, "not_approved", "this permit is pending")
  })
}

test "a completion ignores its body" with scenarios {
  with_server(() => {
    site = open_at_seven()
    path = book_and_approve(site, during("07:00", "08:00"))
    reply = site.pat.post("{path}/complete", each(`{"done": false}`, "NO"))
    expect reply.text_at("status") == "completed"
  })
}

test "a cancellation that races with the last approval always stops the lift" with scenarios {
  with_server(() => {
    site = open_site()
    path = path_of(book(site))
    replies = simulate(only: [], () => tasks.map_index(2, i => {
      if i == 0 { approve(site.ann, path) } else { cancel(site.bo, path) }
    }))

    expect replies[1].status() == 200 and site.status_of(path) == "canceled"
    expect (replies[0].status(), site.pat.get(path).int_at("approvals.size")) is (200, 1) | (409, 0)
  })
}

test "of a completion, a cancellation and a new table at once, one ends the permit" with scenarios {
  with_server(() => {
    site = open_at_seven()
    path = book_and_approve(site, during("07:00", "08:00"))
    statuses = simulate(only: [], () => tasks.map_index(3, i => match i {
      0 => complete(site.pat, path).status()
      1 => cancel(site.bo, path).status()
      else => site.olga.put("{site.crane}/table", table_json(3_000)).status()
    }))

    expect statuses == match site.status_of(path) {
      "completed" => [200, 409, 200]
      "canceled" => [409, 200, 200]
      else => [409, 409, 200]
    }
  })
}
