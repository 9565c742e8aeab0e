// Scenes about what an approver says in an approval's body. Those that are numbered are the cases
// of the ticket that had them name a window.
import server/scenarios { BodyType }
import ./diary { book, book_and_approve, open_at_seven }
import ./main { approve_for, cancel, during, is_refused, path_of, today_at, with_server }
import ./moves { is_unchanged }

test "case 4: saying no approves nothing" with scenarios {
  with_server(() => {
    site = open_at_seven()
    window = during("07:00", "08:00")
    p = book(site, window)
    path = path_of(p)
    bodies: List<Text> = [
      `{"approve": false}`,
      "NO",
      "\{\"starts_at\":\"{today_at("07:00")}\"}",
      "\{{window},\"approve\":false}",
    ]
    for body in bodies { expect site.ann.post("{path}/approve", body).status() == 400 }

    expect is_unchanged(site, p)
    canceled = site.ann.post("{path}/cancel", `{"reason": "wind"}`)
    expect canceled.status() == 200 and canceled.text_at("status") == "canceled"
    expect is_refused(approve_for(site.bo, path, during("09:00", "10:00")), 409, "not_pending")
  })
}

// The permit's window is 07:00 to 08:00.
table Member | json: Str {
  start      | `"starts_at":"2027-03-01T07:00:00Z"`
  end        | `"ends_at":"2027-03-01T08:00:00Z"`
  null_start | `"starts_at":null`
  null_end   | `"ends_at":null`
  word_start | `"starts_at":"no"`
  number_end | `"ends_at":1803888000000`
  zoneless   | `"ends_at":"2027-03-01T08:00:00"`
  no         | `"approve":false`
  yes        | `"approve":true`
}

// What a body has on each side of its members.
table Shape | before: Str | after: Str {
  object    | "\{"        | "}"
  spaced    | " \{ "      | " }\n"
  bare      | ""          | ""
  blank     | " "         | "\n"
  null      | "null"      | ""
  cut_short | "\{"        | ""
  in_list   | "[\{"       | "}]"
  then_no   | "\{"        | "} NO"
}

type Members = List<Member> where it.size <= 3

test "a body approves just when it's empty, an empty object, or the window and nothing else" (
  members: Members,
  has_window: Bool,
) with scenarios {
  sent = if has_window { members + [Member.start, :end] } else { members }
  is_window = sent.size == 2 and sent.has(:start) and sent.has(:end)
  with_server(() => {
    site = open_at_seven()
    for shape in Shape.all {
      body = "{shape.before}{sent.map(member => member.json).join(",")}{shape.after}"
      is_yes = body.is_empty() or (shape is :object | :spaced and (sent.is_empty() or is_window))
      for body_type in [BodyType.json, :form, :text] {
        p = book(site, during("07:00", "08:00"))
        reply = site.ann.post("{path_of(p)}/approve", body, body_type)
        if is_yes {
          expect reply.text_at("status") == "approved"
        } else {
          expect reply.status() == 400 and is_unchanged(site, p)
        }

        _ = cancel(site.pat, path_of(p))
      }
    }
  })
}

test "a completion ignores its body" with scenarios {
  with_server(() => {
    site = open_at_seven()
    path = book_and_approve(site, during("07:00", "08:00"))
    reply = site.pat.post("{path}/complete", each(`{"done": false}`, "NO"))
    expect reply.text_at("status") == "completed"
  })
}
