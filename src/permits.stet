// The routes for lift permits. This file says how each change treats keys, a full store and the
// log, and permits/changes.stet says what it saves.
import server/http { Created, Reply, Request, Response, SignedIn }
import server/rules
import server/verbs { Verbs }
import ./permit { Ending }
import ./permits/bodies { NewPermit, NewWindow, read_named_window, read_window }
import ./permits/changes
import ./permits/reads
import ./settling
import ./state { database }

pub fn add_routes(edit router: http.Router<Text>) {
  router.read("GET /permits", reads.list)
  router.read("GET /permits/:id", reads.show)
  router.read("GET /cranes/:id/schedule", reads.list_bookings)
  router.write("POST /cranes/:id/permits", request_permit)
  router.write("POST /permits/:id/move", move)
  router.write("POST /permits/:id/approve", approve)
  router.write("POST /permits/:id/cancel", cancel)
  router.write("POST /permits/:id/complete", complete)
  router.background(() => settling.keep_settling())
}

// `id` is the crane's. A refused lift is saved for the record, so it gets 201 too.
fn request_permit(caller: SignedIn<Text>, request: Request, id: Str, new: NewPermit) -> Response {
  window = read_window(new.starts_at, new.ends_at)
  database.write(request, caller, (state, tx) => {
    tx.log_after_commit("saved a request for crane {id}")
    Created(changes.save_request(edit state, edit tx, id, new.lift.value, window)).respond()
  })
}

fn move(caller: SignedIn<Text>, request: Request, id: Str, new: NewWindow) -> Response {
  window = read_window(new.starts_at, new.ends_at)
  database.write(request, caller, (state, tx) => {
    // This keeps the key and not the reply, whose status could go stale. A repeat gets 409.
    tx.mark_response_secret()
    tx.log_after_commit("set the window of permit {id}")
    http.json_of(200, changes.save_move(edit state, tx, id, window))
  })
}

fn approve(caller: SignedIn<Text>, request: Request, id: Str, body: http.Body) -> Response {
  named = read_named_window(body.bytes)

  // A stored reply could say "approved" of a permit that no longer is. A repeat gets 409 instead.
  database.write(request, rules.caller(caller).ignore_idempotency_key(), (state, tx) => {
    tx.log_after_commit("added an approval to permit {id}")
    http.json_of(200, changes.save_approval(edit state, tx, id, named))
  })
}

fn cancel(caller: SignedIn<Text>, request: Request, id: Str) -> Response {
  end_permit(caller, request, id, :cancellation)
}

fn complete(caller: SignedIn<Text>, request: Request, id: Str) -> Response {
  end_permit(caller, request, id, :completion)
}

// It has to be possible to stop a lift at any time, so no limit on keys or on room may refuse this.
fn end_permit(caller: SignedIn<Text>, request: Request, id: Str, ending: Ending) -> Response {
  database.write(request, rules.caller(caller).ignore_idempotency_key(), (state, tx) => {
    tx.allow_when_full()
    match ending {
      :cancellation => tx.log_after_commit("canceled permit {id}")
      :completion => tx.log_after_commit("completed permit {id}")
    }

    http.json_of(200, changes.save_ending(edit state, tx, id, ending))
  })
}
