// The routes by which a student finishes a weld, and sees their work.
import error
import json { Json }
import server/http { Created, MaybeStaff, Reply, Request, Response, SignedIn }
import server/saved_state { Tx }
import server/verbs { Verbs }
import ./access { Permit }
import ./call_ins
import ./paging { Wanted }
import ./sampling { Roll }
import ./state { database, Joint, Outcome, Reason, State, Weld }

pub fn add_routes(edit router: http.Router<Text>) {
  router.write("POST /joints/:id/weld", create)
  router.read("GET /students/:student/welds", list)
}

// Returns the weld's id.
pub fn finish_weld(edit state: State, edit tx: Tx, joint_id: Str, roll: Roll) -> Text {
  // A student can finish a joint for as long as their claim's qualification clears them.
  claim succeeds
    == ((old state).joints.row(joint_id) is some(wanted)
      and wanted.stage is :claimed(standing)
      and standing.student == (old tx).user_id
      and (old state).qualifications.row(standing.qualification_key()) is some(held)
      and held.clears(wanted.features, (old tx).now))

  // No weld that the roll picks escapes inspection, and no other is called a sample.
  claim if succeeds {
    state.welds.row(result) is some(weld)
      and weld.joint == joint_id
      and (old state).qualifications.row(weld.made.qualification_key()) is some(held)
      and if roll < held.inspection.percent(held.results.level) {
        weld.called_for is not none
      } else {
        weld.called_for is not some(:sample)
      }
  }

  // `instructor` is only for an instructor's weld that the roll doesn't pick.
  claim if succeeds and state.welds.row(result) is some(weld) and weld.called_for == :instructor {
    access.is_instructor_now(old tx)
      and (old state).qualifications.row(weld.made.qualification_key()) is some(held)
      and roll >= held.inspection.percent(held.results.level)
  }

  joint = error.found(state.joints.get(joint_id))
  :claimed(made) = joint.stage else fail not_claimed()
  if made.student != tx.user_id { fail not_claimed() }
  var qualification = state.qualification(made)
  if not qualification.clears(joint.features, tx.now) {
    fail error.conflict(
      "the qualification that you claimed this joint under is {qualification.status(tx.now)}",
      code: "claim_ended",
    )
  }

  called_for = call_ins.reason_for_new_weld(edit state, tx, joint_id, joint, qualification, roll)
  id = tx.new_id()
  state.welds.insert(id, Weld {
    joint: joint_id,
    made,
    finished_at: tx.now,
    qualified_until: qualification.lapses_at(),
    called_for,
    failures_before: qualification.results.failures,
  })

  state.joints.put(joint_id, Joint { ..joint, stage: :welded(id) })
  qualification.last_used = max(qualification.last_used, tx.now)  // The clock may have gone back.
  state.qualifications.put(made.qualification_key(), qualification)
  id
}

fn not_claimed() -> error.Error {
  error.conflict("you have no claim on this joint", code: "not_claimed")
}

pub data VerdictView {
  result: Outcome,
  remarks: Text,
  inspector: Text,
  inspected_at: Moment,
  extras_ordered: Int,
}

pub data WeldView {
  id: Text,
  job: Text,
  joint: Text,
  label: Text,
  student: Text,
  qualification: Text,
  claimed_at: Moment,
  finished_at: Moment,
  qualified_until: Moment,
  called_for: Reason?,
  verdict: VerdictView?,
}

pub WeldView is Json { writes_null = true }

pub fn weld_view(state: State, id: Str) -> WeldView {
  weld = state.weld(id)
  joint = state.joint(weld.joint)
  WeldView {
    id,
    job: state.job(joint).title,
    joint: weld.joint,
    label: joint.label,
    student: weld.made.student,
    qualification: weld.made.qualification,
    claimed_at: weld.made.claimed_at,
    finished_at: weld.finished_at,
    qualified_until: weld.qualified_until,
    called_for: weld.called_for,
    verdict: weld.verdict.map(verdict => VerdictView {
      result: verdict.outcome,
      remarks: verdict.remarks,
      inspector: verdict.inspector,
      inspected_at: verdict.inspected_at,
      extras_ordered: verdict.extras_ordered,
    }),
  }
}

fn create(caller: SignedIn<Text>, request: Request, id: Str) -> Response {
  database.write(request, caller, (state, tx) => {
    // A draw that left out the low rolls would quietly stop the sampling at low rates.
    claim before finish_weld(_, _, _, roll) { Random.below(100) returned roll }
    claim Random.below.calls.size == 1

    weld = finish_weld(edit state, edit tx, id, Random.below(100))
    Created(weld_view(state, weld)).respond()
  })
}

pub data Work { items: List<WeldView>, next: Text?, extras_owed: Int }
pub Work is Json { writes_null = true }

fn list(caller: MaybeStaff<Text>, request: Request, student: Str, wanted: Wanted) -> Work {
  permit = access.permit_record(caller, student)
  database.read(request, state => work_of(state, permit, wanted))
}

pub fn work_of(state: State, permit: Permit, wanted: Wanted) -> Work {
  claim result.extras_owed == state.owed_by(permit.student)
  claim every item in result.items {
    state.welds.row(item.id)?.made.student == permit.student and item == weld_view(state, item.id)
  }

  rows = state.welds.all_with_key(it => it.student, permit.student).reversed()
  page = rows.page(wanted.from, wanted.limit, (id, _) => id)
  Work {
    items: page.items.map(id => weld_view(state, id)),
    next: page.next,
    extras_owed: state.owed_by(permit.student),
  }
}
