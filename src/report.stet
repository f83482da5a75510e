// The report that says, for every joint of a job, who welded it and what qualified them to.
import error
import json { Json }
import server/http { Staff }
import server/members { Members }
import server/verbs { Verbs }
import ./job_views { joint_view, JointView, movement_views, MovementView }
import ./progress { Status }
import ./state { database, State }
import ./students { test_piece_view, TestPieceView }
import ./welds { weld_view, WeldView }

pub fn add_routes(edit router: http.Router<Text>) { router.read("GET /jobs/:id/report", show) }

// The test piece's qualification has its status today, and the weld says how it stood then.
data WeldReport { welder: Text, standard: Text, weld: WeldView, test_piece: TestPieceView }

// A joint has several welds if the earlier ones failed.
data JointReport { joint: JointView, welds: List<WeldReport> }

data Report is Json {
  title: Text,
  customer: Text,
  status: Status,
  is_ready: Bool,
  joints: List<JointReport>,
  movements: List<MovementView>,
}

fn weld_report(state: State, people: Members, id: Str, now: Moment) -> WeldReport {
  made = state.weld(id).made
  test_piece = test_piece_view(state, made.student, made.qualification, now)
  welder = people.get(made.student) else panic("a member is never removed")
  standard = state.standards.get(test_piece.standard) else panic("a standard is never removed")
  WeldReport {
    welder: welder.name,
    standard: standard.name,
    weld: weld_view(state, id),
    test_piece,
  }
}

fn show(_: Staff<Text>, id: Str) -> Report {
  // The members are read second, so that they include every welder in the state.
  state = database.state()
  people = database.members()
  now = Clock.now()
  job = error.found(state.jobs.get(id))
  rows = state.joints.all_with_key(it => it.job, id).to_list()
  joints = rows.map(((joint_id, joint)) => {
    weld_ids = state.welds.all_with_key(it => it.joint, joint_id).keys()
    JointReport {
      joint: joint_view(state, joint_id, joint, now),
      welds: weld_ids.map(weld => weld_report(state, people, weld, now)),
    }
  })

  Report {
    title: job.title,
    customer: job.customer,
    status: progress.status(state, id),
    is_ready: progress.is_ready(state, id),
    joints,
    movements: movement_views(state, id),
  }
}
