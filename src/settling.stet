// Settles each permit as it expires (see `Permit.is_settled`), and keeps a read from showing an
// expiry that's still in doubt.
//
// When a window ends, a change from its last moment may still be on its way to the disk. Changes
// are saved in order, so an expiry is certain once it has been saved itself. A full store can't
// save it, and there it's certain once all that came before the attempt has been saved.
import error
import tasks
import server/rules
import server/store
import ./state { database, Scope, State }

const longest_read_wait = 10s
const largest_batch = 500  // Other changes wait for a batch.

// How soon a failed save is tried again, and a step of the clock is noticed.
const longest_sleep = 1s

// While the store is too full to save expiries, those up to this time are certain anyway. Every
// core shares it.
pub locked port CertainThrough = CertainThroughCell { get, set }

pub type CertainThroughCell { time: Moment? = none }

pub fn CertainThroughCell.new() -> CertainThroughCell { CertainThroughCell {} }

fn CertainThroughCell.get(self) -> Moment? { @time }

fn CertainThroughCell.set(edit self, time: Moment?) { @time = time }

// What a read goes by. At `now`, no permit in its scope has an expiry that's in doubt.
pub type Reading { pub readonly state: Frozen<State>, pub readonly now: Moment }

// Waits for the windows that have ended by now, and fails with 503 if the disk takes too long.
pub fn reading_of(scope: Scope) -> Reading {
  asked_at = Clock.now()
  var reading = try_reading(scope, asked_at)
  if reading is none {
    store.on_sync.wake_all()  // `keep_settling` may be asleep, if the clock has just stepped.
    _ = store.on_sync.wait_until(longest_read_wait, () => {
      reading = try_reading(scope, asked_at)
      reading is not none
    })
  }

  reading else fail error.unavailable("the end of a window isn't saved yet", code: "unsettled")
}

fn try_reading(scope: Scope, asked_at: Moment) -> Reading? {
  // This comes first, so that the state has all that was saved by then.
  certain_through = CertainThrough.get()
  (state, now) = (database.state(), Clock.now())
  end = state.first_unsettled_end(scope, certain_through) else return Reading { state, now }
  if end <= asked_at { return none }

  // Windows may end faster than they're saved, so a read stops short of those that end as it waits.
  Reading { state, now: min(now, end - 1us) }
}

// Runs for as long as the server does.
pub fn keep_settling() {
  var limit = largest_batch
  while not tasks.is_canceled() {
    if not is_due(database.state().first_unsettled_end(:all, none)) {
      CertainThrough.set(none)
      wait_for_next_end()
      continue
    }

    has_room = settle_batch(limit) catch _ {
      _ = tasks.sleep(longest_sleep)  // The disk is failing, and the store has logged that.
      continue
    }

    // A store that's nearly full may have room for a few permits and not for a whole batch, so the
    // next try is the smallest. That's also the cheapest to repeat while the store stays full.
    // Doubling gets back to full batches in nine saves.
    limit = if has_room { min(limit * 2, largest_batch) } else { 1 }
    if not has_room { wait_for_next_end() }
  }
}

// Returns false if the disk or the memory is too full. It leaves the store's reserve for the
// changes that stop a lift.
fn settle_batch(limit: Int) -> Bool {
  // A batch copies its rows before the store can refuse it, so in full memory the runtime may stop
  // it first. This way that stop ends only the batch. Otherwise it would end `keep_settling`, whose
  // every restart would try the same batch, while reads got 503. test/expiry_in_full_memory.py
  // shows that.
  is_saved = tasks.isolated(() => {
    database.change(
      rules.no_caller(),
      (state, tx) => state.settle_ended(tx.now, limit),
    ) catch error.Error { status: 507, .. } {
      return false
    }

    true
  }) catch tasks.StopReport(_) {
    // The batch has no limits of its own, so short of a bug or a shutdown, it ran out of memory.
    // Whatever stopped it, the wait below is what makes an expiry certain.
    false
  }

  if not is_saved {
    // This change needs no room, and returns once those before it are on the disk.
    CertainThrough.set(database.change(rules.no_caller(), (_, tx) => tx.now))
    store.on_sync.wake_all()
  }

  is_saved
}

fn wait_for_next_end() {
  next = next_end()
  sleep = min(next.map(end => end - change_time()) else longest_sleep, longest_sleep)
  _ = store.on_sync.wait_until(sleep, () => is_due(next) or next_end() != next)
}

// A change's time is in whole milliseconds.
fn change_time() -> Moment { Moment.from_ms(Clock.now().ms()) }

fn is_due(end: Moment?) -> Bool { end is some(time) and time <= change_time() }

fn next_end() -> Moment? {
  database.state().first_unsettled_end(:all, CertainThrough.get())
}
