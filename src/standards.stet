// The routes by which instructors say what a passed test piece qualifies someone for.
import error
import json { Json }
import server/http { Created, Reply, Request, Response, SignedIn, Staff }
import server/saved_state { Tx }
import server/verbs { Verbs }
import ./access
import ./paging { Page, Wanted }
import ./qualifications { LapseDays }
import ./ranges { Piece, Reach }
import ./sampling { Policy }
import ./state { database, Name, Standard, State }

pub fn add_routes(edit router: http.Router<Text>) {
  router.write("POST /standards", create)
  router.read("GET /standards", list)
  router.write("POST /standards/:id/retirement", retire)
}

// Returns the standard's id.
pub fn define(edit state: State, edit tx: Tx, standard: Standard) -> Text {
  // The rules take the stored standard at its word, so it has to be what the instructor said.
  claim if succeeds { state.standards.row(result) == standard }
  claim succeeds
    == ((old tx).role >= access.instructor and standard.qualifies.includes(standard.piece))

  access.require_instructor(tx)
  error.check(
    standard.qualifies.includes(standard.piece),
    "a standard has to qualify for its own test piece",
    code: "piece_not_covered",
  )

  id = tx.new_id()
  state.standards.insert(id, standard)
  id
}

// A standard isn't edited, since reports cite it. To change one, retire it and define another.
pub fn retire_standard(edit state: State, tx: Tx, id: Str) {
  access.require_instructor(tx)
  standard = error.found(state.standards.get(id))
  state.standards.put(id, Standard { ..standard, is_retired: true })
}

data NewStandard is Json {
  name: Name,
  piece: Piece,
  qualifies: Reach,
  lapse_days: LapseDays,
  inspection: Policy,
}

data StandardView is Json {
  id: Text,
  name: Text,
  piece: Piece,
  qualifies: Reach,
  lapse_days: Int,
  inspection: Policy,
  is_retired: Bool,
}

fn view(id: Str, standard: Standard) -> StandardView {
  Standard { name, piece, qualifies, lapse_days, inspection, is_retired } = standard
  StandardView { id, name, piece, qualifies, lapse_days, inspection, is_retired }
}

fn create(caller: Staff<Text>, request: Request, new: NewStandard) -> Response {
  NewStandard { name, piece, qualifies, lapse_days, inspection } = new
  standard = Standard { name, piece, qualifies, lapse_days, inspection }
  database.write(request, caller, (state, tx) => {
    id = define(edit state, edit tx, standard)
    Created(view(id, standard)).respond()
  })
}

// Students read these too, to see which test would widen their range.
fn list(_: SignedIn<Text>, request: Request, wanted: Wanted) -> Page<StandardView> {
  database.read(request, state => {
    paging.reply(state.standards.all().page(wanted.from, wanted.limit, (id, row) => view(id, row)))
  })
}

fn retire(caller: Staff<Text>, request: Request, id: Str) -> Response {
  database.write(request, caller, (state, tx) => {
    retire_standard(edit state, tx, id)
    http.empty(204)
  })
}
