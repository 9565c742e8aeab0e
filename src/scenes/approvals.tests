// Scenes about approving a permit: who may, how many it takes, and what an approval's body says.
import tasks
import server/scenarios { BodyType }
import ./helpers {
  admin, approve, approve_for, at_hour, book, cancel, during, enroll, has_window, heavy_kg,
  is_refused, is_unchanged, lift_json, move, open_at_seven, open_site, open_with_one_role_each,
  path_of, today_at, window_json, with_new_token, with_server,
}

test "a light lift needs one approver, who isn't its requester" with scenarios {
  with_server(() => {
    site = open_site()
    path = path_of(book(site, object_kg: heavy_kg - 1))
    expect is_refused(approve(site.pat, path), 403, "own_request")
    expect is_refused(approve(site.olga, path), 403, "missing_role")
    expect is_refused(approve(admin(), path), 403, "missing_role")
    expect site.status_of(path) == "pending"

    reply = approve(site.ann, path)
    expect reply.text_at("status") == "approved" and reply.int_at("approvals_needed") == 1
    expect is_refused(approve(site.bo, path), 409, "not_pending")
  })
}

test "a lift at the owner's share needs a second, different approver" with scenarios {
  with_server(() => {
    site = open_site()
    path = path_of(book(site, object_kg: heavy_kg))
    expect approve(site.ann, path).text_at("status") == "pending"
    expect is_refused(approve(site.ann, path), 409, "already_approved")
    expect is_refused(approve(with_new_token("ann"), path), 409, "already_approved")
    expect is_refused(approve(site.pat, path), 403, "own_request")
    expect site.status_of(path) == "pending"

    reply = approve(site.bo, path)
    expect reply.text_at("status") == "approved" and reply.int_at("approvals_needed") == 2
    expect reply.text_at("approvals.0.by") == "ann" and reply.text_at("approvals.1.by") == "bo"
  })
}

test "a refused lift can't be approved" with scenarios {
  with_server(() => {
    site = open_site()
    for lift in [lift_json(3_801), lift_json(1, radius_m: "21")] {
      path = path_of(site.ask(lift))
      expect is_refused(approve(site.ann, path), 409, "not_pending")
      expect site.status_of(path) == "refused"
    }
  })
}

test "losing the role stops new approvals, and leaves those already given" with scenarios {
  with_server(() => {
    site = open_site()
    first = path_of(book(site, object_kg: heavy_kg))
    second = path_of(book(site, at_hour(14), heavy_kg))
    _ = approve(site.ann, first)
    _ = admin().put("/people/ann/roles", `{"roles":[]}`)
    expect is_refused(approve(site.ann, second), 403, "missing_role")
    expect approve(site.bo, first).text_at("status") == "approved"
  })
}

test "an approver who read one window doesn't sign for another" with scenarios {
  with_server(() => {
    site = open_at_seven()
    path = path_of(book(site, during("20:00", "21:00")))
    moved = move(site.pat, path, during("07:00", "23:00"))
    expect is_refused(approve_for(site.ann, path, during("20:00", "21:00")), 409, "window_changed")
    expect is_refused(approve(site.ann, path), 409, "window_changed")
    expect is_refused(site.ann.post("{path}/approve", `{}`), 409, "window_changed")
    expect is_unchanged(site, moved)
    expect moved.text_at("status") == "pending" and moved.json_at("approvals") == "[]"

    elsewhere = window_json("2027-03-01T08:00:00+01:00", "2027-03-02T00:00:00+01:00")
    reply = approve_for(site.ann, path, elsewhere)
    expect reply.status() == 200 and reply.text_at("status") == "approved"
  })
}

test "an approval that's sent again doesn't sign for a new window" with scenarios {
  with_server(() => {
    site = open_at_seven()
    (morning, night) = (during("08:00", "09:00"), during("22:00", "23:00"))
    (path, ann) =
      (path_of(book(site, morning, heavy_kg)), site.ann.with_header("idempotency-key", "k"))
    expect approve(ann, path).text_at("status") == "pending"
    expect approve_for(site.bo, path, morning).text_at("status") == "scheduled"

    moved = move(site.pat, path, night)
    expect is_refused(approve(ann, path), 409, "window_changed")
    expect is_refused(approve_for(site.bo, path, morning), 409, "window_changed")
    expect is_unchanged(site, moved) and moved.text_at("status") == "pending"
    expect moved.json_at("approvals") == "[]" and moved.int_at("voided_approvals.size") == 2

    for client in [ann, site.bo] { expect approve_for(client, path, night).status() == 200 }
    expect site.status_of(path) == "scheduled"
  })
}

test "a permit that's moved, even back, needs its exact window named" with scenarios {
  with_server(() => {
    site = open_at_seven()
    whole = during("08:00", "12:00")
    path = path_of(book(site, whole, heavy_kg))
    _ = approve(site.ann, path)
    _ = move(site.pat, path, during("08:00", "10:00"))
    expect is_refused(approve_for(site.bo, path, whole), 409, "window_changed")
    expect is_refused(approve_for(site.ann, path, whole), 409, "already_approved")

    _ = move(site.pat, path, whole)
    expect is_refused(approve(site.bo, path), 409, "window_changed")
    reply = approve_for(site.bo, path, whole)
    expect reply.status() == 200 and reply.text_at("status") == "scheduled"
    expect reply.text_at("approvals.0.by") == "ann" and reply.text_at("approvals.1.by") == "bo"
  })
}

test "any other two instants are the wrong window, which is the last thing that's checked"
    with scenarios {
  with_server(() => {
    site = open_at_seven()
    p = book(site, during("08:00", "09:00"))
    path = path_of(p)
    for wrong in [
      window_json(today_at("08:00"), "2027-03-01T09:00:00.000001Z"),
      window_json("2027-03-01T08:00:00.000001Z", today_at("09:00")),
      during("09:00", "08:00"),
      during("05:00", "06:00"),
      window_json("0000-01-01T00:00:00Z", "9999-12-31T23:59:59Z"),
    ] {
      expect is_refused(approve_for(site.ann, path, wrong), 409, "window_changed")
      expect is_refused(approve_for(site.olga, path, wrong), 403, "missing_role")
      expect is_refused(approve_for(site.pat, path, wrong), 403, "own_request")
      expect approve_for(site.ann, "/permits/unknown", wrong).status() == 404
    }

    // Sending the window that it has isn't a move.
    expect move(site.pat, path, during("08:00", "09:00")).body == p.body
    expect approve(site.ann, path).text_at("status") == "scheduled"
  })
}

test "saying no approves nothing" with scenarios {
  with_server(() => {
    site = open_at_seven()
    window = during("07:00", "08:00")
    p = book(site, window)
    path = path_of(p)
    bodies: List<Text> = [
      `{"approve": false}`,
      "NO",
      "\{\"starts_at\":\"{today_at("07:00")}\"}",
      "\{{window},\"approve\":false}",
    ]
    for body in bodies { expect site.ann.post("{path}/approve", body).status() == 400 }

    expect is_unchanged(site, p)
    canceled = site.ann.post("{path}/cancel", `{"reason": "wind"}`)
    expect canceled.status() == 200 and canceled.text_at("status") == "canceled"
    expect is_refused(approve_for(site.bo, path, during("09:00", "10:00")), 409, "not_pending")
  })
}

test "an approval's body is checked first, then its caller, and then its permit" with scenarios {
  with_server(() => {
    (site, path) = (open_with_one_role_each(), "/permits/unknown")
    for client in [site.olga, site.ann] {
      expect is_refused(client.post("{path}/approve", "NO"), 400, "bad_request")
      expect is_refused(approve_for(client, path, window_json("soon", "later")), 400, "bad_window")
    }

    expect is_refused(approve(site.olga, path), 403, "missing_role")
    expect approve(site.ann, path).status() == 404
  })
}

// The permit's window is 07:00 to 08:00.
table Member | json: Str {
  start      | `"starts_at":"2027-03-01T07:00:00Z"`
  end        | `"ends_at":"2027-03-01T08:00:00Z"`
  null_start | `"starts_at":null`
  null_end   | `"ends_at":null`
  word_start | `"starts_at":"no"`
  number_end | `"ends_at":1803888000000`
  zoneless   | `"ends_at":"2027-03-01T08:00:00"`
  no         | `"approve":false`
  yes        | `"approve":true`
}

// What a body has on each side of its members.
table Shape | before: Str | after: Str {
  object    | "\{"        | "}"
  spaced    | " \{ "      | " }\n"
  bare      | ""          | ""
  blank     | " "         | "\n"
  null      | "null"      | ""
  cut_short | "\{"        | ""
  in_list   | "[\{"       | "}]"
  then_no   | "\{"        | "} NO"
}

type Members = List<Member> where it.size <= 3

test "a body approves just when it's empty, an empty object, or the window and nothing else" (
  members: Members,
  ends_with_window: Bool,
) with scenarios {
  sent = if ends_with_window { members + [Member.start, :end] } else { members }
  is_window = sent.size == 2 and sent.has(:start) and sent.has(:end)
  with_server(() => {
    site = open_at_seven()
    for shape in Shape.all {
      body = "{shape.before}{sent.map(member => member.json).join(",")}{shape.after}"
      is_yes = body.is_empty() or (shape is :object | :spaced and (sent.is_empty() or is_window))
      for body_type in [BodyType.json, :form, :text] {
        p = book(site, during("07:00", "08:00"))
        reply = site.ann.post("{path_of(p)}/approve", body, body_type)
        if is_yes {
          expect reply.text_at("status") == "approved"
        } else {
          expect reply.status() == 400 and is_unchanged(site, p)
        }

        _ = cancel(site.pat, path_of(p))
      }
    }
  })
}

test "one approver who sends two approvals at once is counted once" with scenarios {
  with_server(() => {
    site = open_site()
    path = path_of(book(site, object_kg: heavy_kg))
    statuses = simulate(only: [], () => tasks.map_index(2, _ => approve(site.ann, path).status()))
    expect statuses.sorted() == [200, 409] and site.status_of(path) == "pending"
  })
}

test "of three approvers at once, two are counted" with scenarios {
  with_server(() => {
    site = open_site()
    path = path_of(book(site, object_kg: heavy_kg))
    approvers = [site.ann, site.bo, enroll("cy", ["approver"])]
    statuses =
      simulate(only: [], () => tasks.map_index(3, i => approve(approvers[i], path).status()))
    expect statuses.sorted() == [200, 200, 409]
    expect site.status_of(path) == "approved" and site.pat.get(path).int_at("approvals.size") == 2
  })
}

test "an approval that races with its token's revocation isn't saved after it" with scenarios {
  with_server(() => {
    site = open_site()
    path = path_of(book(site))
    seen = simulate(only: [], () => tasks.map_index(2, i => {
      if i == 0 { return "{approve(site.ann, path).status()}" }
      expect admin().delete("/people/ann/token").status() == 204
      site.status_of(path)
    }))

    expect seen == ["200", "approved"] or seen == ["401", "pending"]
    expect site.status_of(path) == seen[1]
  })
}

test "an approval that races with the loss of its role isn't saved after it" with scenarios {
  with_server(() => {
    site = open_site()
    path = path_of(book(site))
    seen = simulate(only: [], () => tasks.map_index(2, i => {
      if i == 0 { return "{approve(site.ann, path).status()}" }
      expect admin().put("/people/ann/roles", `{"roles":[]}`).status() == 200
      site.status_of(path)
    }))

    expect seen == ["200", "approved"] or seen == ["403", "pending"]
    expect site.status_of(path) == seen[1]
  })
}

test "an approval that races with a move never counts for the new window" with scenarios {
  with_server(() => {
    site = open_at_seven()
    path = path_of(book(site, during("08:00", "09:00")))
    body = each("", "\{{during("08:00", "09:00")}}")
    replies = simulate(only: [], () => tasks.map_index(2, i => {
      if i == 0 {
        site.ann.post("{path}/approve", body)
      } else {
        move(site.pat, path, during("14:00", "15:00"))
      }
    }))

    expect replies[1].status() == 200 and site.status_of(path) == "pending"
    if replies[1].contains("voided_approvals") {
      expect replies[0].status() == 200 and has_window(replies[0], "08:00", "09:00")
    } else {
      expect is_refused(replies[0], 409, "window_changed") and is_unchanged(site, replies[1])
    }
  })
}
