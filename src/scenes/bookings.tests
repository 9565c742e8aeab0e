// Scenes about a crane's bookings, which are its open permits, and the route that lists them.
import tasks
import server/scenarios { anonymous }
import ./helpers {
  book, book_and_approve, cancel, complete, count_permits, during, enroll, is_booked_by, is_refused,
  open_at_seven, open_site, path_of, paths_in, bookings_of, set_clock, table_json, with_server,
}

test "an open permit holds its crane, and no other" with scenarios {
  with_server(() => {
    site = open_at_seven()
    (p, q) = (book(site, during("10:00", "12:00")), book(site, during("08:00", "10:00")))
    expect p.status() == 201 and q.status() == 201

    across = during("09:00", "11:00")
    expect is_booked_by(book(site, across), q) and count_permits(site) == 2
    for (reply, status) in [
      (book(site.with_other_crane(), across), "pending"),
      (book(site, across, 3_900), "refused"),
    ] {
      expect reply.status() == 201 and reply.text_at("status") == status
    }

    expect bookings_of(site) == [path_of(q), path_of(p)]
    page = site.olga.get("{site.crane}/schedule?limit=1")
    expect page.int_at("permits.size") == 1 and page.json_at("permits.0") == q.body
    expect site.olga.get("{site.crane}/schedule?limit=1&from={page.text_at("next")}").body
      == "\{\"permits\":[{p.body}]}"

    _ = cancel(site.pat, path_of(q))
    expect is_booked_by(book(site, across), p)
    expect book(site, during("08:00", "10:00")).status() == 201
  })
}

test "a permit frees its crane however it ends" with scenarios {
  with_server(() => {
    site = open_at_seven()
    path = book_and_approve(site, during("07:00", "09:00"))
    expect is_refused(book(site, during("06:00", "10:00")), 409, "crane_booked")
    match each(0..4) {
      0 => _ = cancel(site.pat, path)
      1 => _ = complete(site.pat, path)
      2 => site.set_table(table_json(percent: 75))
      else => set_clock("09:00")
    }

    expect book(site, during("06:00", "10:00")).status() == 201
  })
}

test "of twenty requests at once for one window, one is saved" with scenarios {
  with_server(() => {
    site = open_at_seven()
    replies =
      simulate(only: [], () => tasks.map_index(20, _ => book(site, during("08:00", "09:00"))))
    [saved] = replies.filter(reply => reply.status() == 201) else panic("just one is saved")
    expect replies.count(reply => is_booked_by(reply, saved)) == 19 and count_permits(site) == 1
    expect bookings_of(site) == [path_of(saved)]
  })
}

test "a schedule's next page goes on from the same place as time passes" with scenarios {
  with_server(() => {
    site = open_at_seven()
    paths = [("08:00", "09:00"), ("09:00", "10:00"), ("10:00", "11:00")].map(
      ((from, to)) => path_of(book(site, during(from, to)))
    )
    next =
      "{site.crane}/schedule?from={site.bo.get("{site.crane}/schedule?limit=1").text_at("next")}"
    set_clock("08:30")
    expect paths_in(site.bo.get(next)) == paths[1..]
    set_clock("10:00")
    expect paths_in(site.bo.get(next)) == paths[2..]
  })
}

test "a schedule needs a known crane, a token and a page size in range" with scenarios {
  with_server(() => {
    site = open_site()
    expect enroll("cy", []).get("{site.crane}/schedule").body == `{"permits":[]}`
    expect site.pat.get("/cranes/unknown/schedule").status() == 404
    expect anonymous().get("{site.crane}/schedule").status() == 401
    expect site.pat.get("{site.crane}/schedule?limit={each(0, 201)}").status() == 400
  })
}
