// The handlers that show a permit, or list them.
import error
import json { Json }
import server/http { Request, SignedIn }
import server/saved_state
import server/store
import ../paging { default_page_size, PageSize }
import ../permit { Permit, Status }
import ../settling { reading_of }
import ../state { Scope, State }
import ./views { PermitView, view }

pub fn show(_: SignedIn<Text>, id: Str) -> PermitView {
  reading = reading_of(:permit(id))
  view(reading.state, id, error.found(reading.state.permits.get(id)), reading.now)
}

pub data Search is http.Query {
  crane_id: Text?,
  status: Status?,
  from: Text = "",
  limit: PageSize = default_page_size,
}

pub data PermitsPage is Json { permits: List<PermitView>, next: Text? }

fn Search.view_if_found(self, state: State, id: Str, stored: Permit, now: Moment) -> PermitView? {
  claim (result is not none) == (@status is none or @status == state.status_of(stored, now))
  claim if result is some(found) { found.id == id and found.shows(state, stored, now) }

  if @status is none or @status == state.status_of(stored, now) {
    view(state, id, stored, now)
  } else {
    none
  }
}

// The newest come first. It's generic because a walk through an index has a type of its own.
fn Search.page_of<O: store.Order<Text, Permit, store.InMemory>>(
  self,
  state: State,
  take rows: store.Iter<Text, Permit, store.InMemory, O>,
  now: Moment,
) -> PermitsPage {
  require not rows.has_started

  page = rows.reversed().page(@from, @limit, (id, stored) => @view_if_found(state, id, stored, now))
  PermitsPage { permits: page.items, next: page.next }
}

pub fn list(_: SignedIn<Text>, request: Request, search: Search) -> PermitsPage {
  reading = reading_of(search.crane_id.map(id => Scope.crane(id)) else :all)
  saved_state.read(request, reading.state, state => {
    if search.crane_id is some(crane_id) {
      search.page_of(state, state.permits.all_with_key(it => it.crane_id, crane_id), reading.now)
    } else {
      search.page_of(state, state.permits.all(), reading.now)
    }
  })
}

// `id` is the crane's. Its bookings come earliest first, and no ended one is read.
pub fn list_bookings(
  _: SignedIn<Text>,
  request: Request,
  id: Str,
  wanted: paging.Wanted,
) -> PermitsPage {
  reading = reading_of(:crane(id))
  now = reading.now
  saved_state.read(request, reading.state, state => {
    version = error.found(state.cranes.read(id, crane => crane.table_version))
    page = state.bookings_after(id, version, now)
      .page(wanted.from, wanted.limit, (permit_id, stored) => {
        view(state, permit_id, stored, now)
      })

    PermitsPage { permits: page.items, next: page.next }
  })
}
