// The routes by which instructors inspect welds.
import error
import json { Json }
import server/http { Request, Response, Staff }
import server/saved_state { Tx }
import server/verbs { Verbs }
import ./access
import ./call_ins
import ./paging { Page, Wanted }
import ./state { database, Joint, Outcome, Remarks, State, Verdict, Weld }
import ./welds { weld_view, WeldView }

pub fn add_routes(edit router: http.Router<Text>) {
  router.read("GET /inspections", list_waiting)
  router.write("POST /welds/:id/verdict", create_verdict)
}

pub data NewVerdict is Json { result: Outcome, remarks: Remarks = "" }

// The weld needn't have been called in. An instructor may check any, as when a repair comes back.
pub fn inspect(edit state: State, tx: Tx, id: Str, new: NewVerdict) {
  // An instructor can judge anyone else's weld once, and what they say is what's recorded.
  claim succeeds
    == (tx.role >= access.instructor
      and (old state).welds.row(id) is some(wanted)
      and wanted.made.student != tx.user_id
      and wanted.verdict is none)
  claim if succeeds { state.welds.row(id)?.verdict?.outcome == some(new.result) }

  access.require_instructor(tx)
  weld = error.found(state.welds.get(id))
  access.refuse_own_work(tx, weld.made.student)
  if weld.verdict is not none {
    fail error.conflict("this weld already has a verdict", code: "already_inspected")
  }

  var qualification = state.qualification(weld.made)
  extra_count = qualification.inspection.extras_after_failure
  verdict = Verdict {
    outcome: new.result,
    remarks: new.remarks,
    inspector: tx.user_id,
    inspected_at: tx.now,
    extras_ordered: if new.result is :failed { extra_count } else { 0 },
  }

  is_since_failures = state.follows_failures(id, weld, qualification.results.failures)
  state.welds.put(id, Weld { ..weld, verdict })
  match new.result {
    :passed => if is_since_failures {
      qualification.results = qualification.results.after_pass(qualification.inspection)
    }
    :failed => {
      qualification.results = qualification.results.after_failure()
      reopen(edit state, weld.joint, id)
      call_ins.after_failure(edit state, weld.made, qualification)
    }
  }

  state.qualifications.put(weld.made.qualification_key(), qualification)
}

fn reopen(edit state: State, joint_id: Str, failed_weld: Str) {
  joint = state.joint(joint_id)
  if joint.stage != :welded(failed_weld) { panic("a joint stays welded until that weld fails") }
  state.joints.put(joint_id, Joint { ..joint, stage: :open })
}

fn create_verdict(caller: Staff<Text>, request: Request, id: Str, new: NewVerdict) -> Response {
  database.write(request, caller, (state, tx) => {
    inspect(edit state, tx, id, new)
    http.json_of(201, weld_view(state, id))
  })
}

fn list_waiting(_: Staff<Text>, request: Request, wanted: Wanted) -> Page<WeldView> {
  database.read(request, state => {
    rows = state.welds.all_with_key(it => it.is_waiting_here, true)
    paging.reply(rows.page(wanted.from, wanted.limit, (id, _) => weld_view(state, id)))
  })
}
