// The routes by which instructors say what a passed test piece qualifies someone for.
import error
import json { Json }
import server/http { Created, Reply, Request, Response, Staff }
import server/verbs { Verbs }
import ./access
import ./qualifications { LapseDays }
import ./ranges { Piece, Reach }
import ./sampling { Policy }
import ./state { database, Name, Standard }

pub fn add_routes(edit router: http.Router<Text>) { router.write("POST /standards", create) }

data NewStandard is Json {
  name: Name,
  piece: Piece,
  qualifies: Reach,
  lapse_days: LapseDays,
  inspection: Policy,
}

data StandardView is Json {
  id: Text,
  name: Text,
  piece: Piece,
  qualifies: Reach,
  lapse_days: Int,
  inspection: Policy,
}

fn view(id: Str, standard: Standard) -> StandardView {
  Standard { name, piece, qualifies, lapse_days, inspection } = standard
  StandardView { id, name, piece, qualifies, lapse_days, inspection }
}

fn create(caller: Staff<Text>, request: Request, new: NewStandard) -> Response {
  NewStandard { name, piece, qualifies, lapse_days, inspection } = new
  error.check(
    qualifies.includes(piece),
    "a standard has to qualify for its own test piece",
    code: "piece_not_covered",
  )

  standard = Standard { name, piece, qualifies, lapse_days, inspection }
  database.write(request, caller, (state, tx) => {
    access.require_instructor(tx)
    id = tx.new_id()
    state.standards.insert(id, standard)
    Created(view(id, standard)).respond()
  })
}
