// Scenes about what an approver says in an approval's body. Those that are numbered are the cases
// of the ticket that had them name a window.
import server/scenarios { BodyType }
import ./scenes/helpers {
  approve, approve_for, book, book_and_approve, cancel, during, heavy_kg, is_refused, is_unchanged,
  move, open_at_seven, path_of, today_at, window_json, with_server,
}

test "case 1: an approver who read one window doesn't sign for another" with scenarios {
  with_server(() => {
    site = open_at_seven()
    path = path_of(book(site, during("20:00", "21:00")))
    moved = move(site.pat, path, during("07:00", "23:00"))
    expect is_refused(approve_for(site.ann, path, during("20:00", "21:00")), 409, "window_changed")
    expect is_refused(approve(site.ann, path), 409, "window_changed")
    expect is_refused(site.ann.post("{path}/approve", `{}`), 409, "window_changed")
    expect is_unchanged(site, moved)
    expect moved.text_at("status") == "pending" and moved.json_at("approvals") == "[]"

    elsewhere = window_json("2027-03-01T08:00:00+01:00", "2027-03-02T00:00:00+01:00")
    reply = approve_for(site.ann, path, elsewhere)
    expect reply.status() == 200 and reply.text_at("status") == "approved"
  })
}

test "case 2: an approval that's sent again doesn't sign for a new window" with scenarios {
  with_server(() => {
    site = open_at_seven()
    (morning, night) = (during("08:00", "09:00"), during("22:00", "23:00"))
    (path, ann) =
      (path_of(book(site, morning, heavy_kg)), site.ann.with_header("idempotency-key", "k"))
    expect approve(ann, path).text_at("status") == "pending"
    expect approve_for(site.bo, path, morning).text_at("status") == "scheduled"

    moved = move(site.pat, path, night)
    expect is_refused(approve(ann, path), 409, "window_changed")
    expect is_refused(approve_for(site.bo, path, morning), 409, "window_changed")
    expect is_unchanged(site, moved) and moved.text_at("status") == "pending"
    expect moved.json_at("approvals") == "[]" and moved.int_at("voided_approvals.size") == 2

    for client in [ann, site.bo] { expect approve_for(client, path, night).status() == 200 }
    expect site.status_of(path) == "scheduled"
  })
}

test "case 3: a permit that's moved, even back, needs its exact window named" with scenarios {
  with_server(() => {
    site = open_at_seven()
    whole = during("08:00", "12:00")
    path = path_of(book(site, whole, heavy_kg))
    _ = approve(site.ann, path)
    _ = move(site.pat, path, during("08:00", "10:00"))
    expect is_refused(approve_for(site.bo, path, whole), 409, "window_changed")
    expect is_refused(approve_for(site.ann, path, whole), 409, "already_approved")

    _ = move(site.pat, path, whole)
    expect is_refused(approve(site.bo, path), 409, "window_changed")
    reply = approve_for(site.bo, path, whole)
    expect reply.status() == 200 and reply.text_at("status") == "scheduled"
    expect reply.text_at("approvals.0.by") == "ann" and reply.text_at("approvals.1.by") == "bo"
  })
}

test "case 4: saying no approves nothing" with scenarios {
  with_server(() => {
    site = open_at_seven()
    window = during("07:00", "08:00")
    p = book(site, window)
    path = path_of(p)
    bodies: List<Text> = [
      `{"approve": false}`,
      "NO",
      "\{\"starts_at\":\"{today_at("07:00")}\"}",
      "\{{window},\"approve\":false}",
    ]
    for body in bodies { expect site.ann.post("{path}/approve", body).status() == 400 }

    expect is_unchanged(site, p)
    canceled = site.ann.post("{path}/cancel", `{"reason": "wind"}`)
    expect canceled.status() == 200 and canceled.text_at("status") == "canceled"
    expect is_refused(approve_for(site.bo, path, during("09:00", "10:00")), 409, "not_pending")
  })
}

test "any other two instants are the wrong window, which is the last thing that's checked"
    with scenarios {
  with_server(() => {
    site = open_at_seven()
    p = book(site, during("08:00", "09:00"))
    path = path_of(p)
    for wrong in [
      window_json(today_at("08:00"), "2027-03-01T09:00:00.000001Z"),
      window_json("2027-03-01T08:00:00.000001Z", today_at("09:00")),
      during("09:00", "08:00"),
      during("05:00", "06:00"),
      window_json("0000-01-01T00:00:00Z", "9999-12-31T23:59:59Z"),
    ] {
      expect is_refused(approve_for(site.ann, path, wrong), 409, "window_changed")
      expect is_refused(approve_for(site.olga, path, wrong), 403, "missing_role")
      expect is_refused(approve_for(site.pat, path, wrong), 403, "own_request")
      expect approve_for(site.ann, "/permits/unknown", wrong).status() == 404
    }

    // Sending the window that it has isn't a move.
    expect move(site.pat, path, during("08:00", "09:00")).body == p.body
    expect approve(site.ann, path).text_at("status") == "scheduled"
  })
}

// The permit's window is 07:00 to 08:00.
table Member | json: Str {
  start      | `"starts_at":"2027-03-01T07:00:00Z"`
  end        | `"ends_at":"2027-03-01T08:00:00Z"`
  null_start | `"starts_at":null`
  null_end   | `"ends_at":null`
  word_start | `"starts_at":"no"`
  number_end | `"ends_at":1803888000000`
  zoneless   | `"ends_at":"2027-03-01T08:00:00"`
  no         | `"approve":false`
  yes        | `"approve":true`
}

// What a body has on each side of its members.
table Shape | before: Str | after: Str {
  object    | "\{"        | "}"
  spaced    | " \{ "      | " }\n"
  bare      | ""          | ""
  blank     | " "         | "\n"
  null      | "null"      | ""
  cut_short | "\{"        | ""
  in_list   | "[\{"       | "}]"
  then_no   | "\{"        | "} NO"
}

type Members = List<Member> where it.size <= 3

test "a body approves just when it's empty, an empty object, or the window and nothing else" (
  members: Members,
  ends_with_window: Bool,
) with scenarios {
  sent = if ends_with_window { members + [Member.start, :end] } else { members }
  is_window = sent.size == 2 and sent.has(:start) and sent.has(:end)
  with_server(() => {
    site = open_at_seven()
    for shape in Shape.all {
      body = "{shape.before}{sent.map(member => member.json).join(",")}{shape.after}"
      is_yes = body.is_empty() or (shape is :object | :spaced and (sent.is_empty() or is_window))
      for body_type in [BodyType.json, :form, :text] {
        p = book(site, during("07:00", "08:00"))
        reply = site.ann.post("{path_of(p)}/approve", body, body_type)
        if is_yes {
          expect reply.text_at("status") == "approved"
        } else {
          expect reply.status() == 400 and is_unchanged(site, p)
        }

        _ = cancel(site.pat, path_of(p))
      }
    }
  })
}

test "a completion ignores its body" with scenarios {
  with_server(() => {
    site = open_at_seven()
    path = book_and_approve(site, during("07:00", "08:00"))
    reply = site.pat.post("{path}/complete", each(`{"done": false}`, "NO"))
    expect reply.text_at("status") == "completed"
  })
}
