// The routes for cranes and their capacity tables.
import error
import json { Json }
import server/http { Created, Reply, Request, Response, SignedIn }
import server/saved_state { Tx }
import server/verbs { Verbs }
import ./access
import ./capacity { CapacityTable, Percent, Row }
import ./crane_name { as_seen, CraneName }
import ./paging
import ./state { Crane, database, State }

pub fn add_routes(edit router: http.Router<Text>) {
  router.read("GET /cranes", list)
  router.read("GET /cranes/:id", show)
  router.write("POST /cranes", register)
  router.write("PUT /cranes/:id/table", replace_table)
}

pub data TableView is Json { version: Int, second_approver_percent: Percent, rows: List<Row> }
pub data CraneView { id: Text, name: Text, owner: Text, chart: TableView }
pub CraneView is Json { chart as "table" }

spec fn CraneView.shows(self, crane: Crane) -> Bool {
  @name == crane.name
    and @owner == crane.owner
    and @chart.version == crane.table_version
    and @chart.second_approver_percent == crane.chart.second_approver_percent
    and @chart.rows == crane.chart.rows
}

fn view(id: Str, crane: Crane) -> CraneView {
  claim result.id == id and result.shows(crane)

  CapacityTable { rows, second_approver_percent } = crane.chart
  chart = TableView { version: crane.table_version, second_approver_percent, rows }
  CraneView { id, name: crane.name, owner: crane.owner, chart }
}

fn show(_: SignedIn<Text>, id: Str) -> CraneView {
  view(id, error.found(database.state().cranes.get(id)))
}

data CraneSummary is Json { id: Text, name: Text, owner: Text }
data CranesPage is Json { cranes: List<CraneSummary>, next: Text? }

fn list(_: SignedIn<Text>, request: Request, wanted: paging.Wanted) -> CranesPage {
  database.read(request, state => {
    page = state.cranes.all().page(wanted.from, wanted.limit, (id, crane) => {
      CraneSummary { id, name: crane.name, owner: crane.owner }
    })

    CranesPage { cranes: page.items, next: page.next }
  })
}

type Rows = List<Row> where 1 <= it.size <= 1_000, "must have 1 to 1000 rows"

data NewTable is Json { rows: Rows, second_approver_percent: Percent }

fn NewTable.checked(self) -> CapacityTable {
  claim succeeds == every i in 0..@rows.size {
    every j in i + 1..@rows.size { @rows[i].radius_m != @rows[j].radius_m }
  }

  claim if succeeds {
    is_permutation(result.rows, @rows)
      and result.second_approver_percent == @second_approver_percent
  }

  CapacityTable.from_rows(@rows, @second_approver_percent)
    else fail error.bad_request("two rows have the same radius", code: "repeated_radius")
}

// This is stricter than CraneName, which has to go on reading the names that are already saved.
type NewName = CraneName where not as_seen(it).is_empty(), "can't be blank"

data NewCrane { name: NewName, chart: NewTable }
NewCrane is Json { chart as "table" }

fn register(caller: SignedIn<Text>, request: Request, new: NewCrane) -> Response {
  chart = new.chart.checked()
  database.write(request, caller, (state, tx) => {
    Created(save_crane(edit state, edit tx, new.name, chart)).respond()
  })
}

pub fn save_crane(
  edit state: State,
  edit tx: Tx,
  name: CraneName,
  chart: CapacityTable,
) -> CraneView {
  spec before = old state
  claim succeeds
    == (before.was_given(tx.user_id, :owner) and before.count_cranes_named(tx.user_id, name) == 0)
  claim if succeeds {
    state.cranes.row(result.id) is some(saved)
      and saved == Crane { owner: tx.user_id, name, chart, table_version: 1 }
      and result.shows(saved)
      and before.cranes.row(result.id) is none
      and state.cranes.differs_only_at(before.cranes, result.id)
  }

  access.check_role(state, tx, :owner)
  if state.count_cranes_named(tx.user_id, name) > 0 {
    fail error.conflict("you already have a crane with that name", code: "name_taken")
  }

  id = tx.new_id()
  crane = Crane { owner: tx.user_id, name, chart, table_version: 1 }
  state.cranes.insert(id, crane)
  view(id, crane)
}

fn replace_table(caller: SignedIn<Text>, request: Request, id: Str, new: NewTable) -> Response {
  chart = new.checked()
  database.write(request, caller, (state, tx) => {
    tx.log_after_commit("set the table of crane {id}")
    http.json_of(200, save_table(edit state, edit tx, id, chart))
  })
}

pub fn save_table(edit state: State, edit tx: Tx, id: Str, chart: CapacityTable) -> CraneView {
  spec before = old state
  claim succeeds == before.is_owner_of(tx.user_id, id)
  claim if succeeds {
    state.cranes.row(id) is some(saved)
      and saved.chart == chart
      and result.id == id
      and result.shows(saved)
      and state.cranes.differs_only_at(before.cranes, id)
  }

  // A different table supersedes the crane's open permits, and no others.
  claim if succeeds and before.is_valid() {
    every permit_id: Text {
      state.status_by_id(permit_id, tx.now)
        == if before.permits.row(permit_id)?.application.crane_id == id
            and before.cranes.row(id)?.chart != chart
            and before.status_by_id(permit_id, tx.now) is some(:pending | :scheduled | :approved) {
              :superseded
            } else {
              before.status_by_id(permit_id, tx.now)
            }
    }
  }

  var crane = error.found(state.cranes.get(id))
  access.check_owns(state, tx, crane)
  if chart != crane.chart {
    tx.allow_when_full()  // An owner has to be able to lower a capacity at any time.
    if state.has_unsettled_permits(id, crane.table_version) {
      state.replaced_at.insert((id, crane.table_version), tx.now)
    }

    crane.chart = chart
    crane.table_version += 1
    state.cranes.put(id, crane)
  }

  view(id, crane)
}
