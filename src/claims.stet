// The routes by which a student claims a joint, or hands it back.
import error
import json { Json }
import server/http { Created, MaybeStaff, Reply, Request, Response, SignedIn }
import server/saved_state { Tx }
import server/verbs { Verbs }
import ./access { Permit }
import ./edits { edits_just }
import ./paging { Page, Wanted }
import ./qualifications
import ./ranges { Features }
import ./state { Claim, database, Joint, State }

pub fn add_routes(edit router: http.Router<Text>) {
  router.write("POST /joints/:id/claim", create)
  router.write("DELETE /joints/:id/claim", release)
  router.read("GET /students/:student/claims", list)
}

pub fn claim_joint(edit state: State, tx: Tx, id: Str) -> Claim {
  // A student can claim any free joint that they're cleared for, and then it's theirs.
  claim succeeds
    == ((old state).joints.row(id) is some(wanted)
      and (old state).is_free(wanted, tx.now)
      and (old state).is_cleared(tx.user_id, wanted, tx.now))
  claim if succeeds { state.joints.row(id)?.stage == some(:claimed(result)) }

  // It's claimed under the skill that most needs using.
  claim if succeeds {
    (old state).joints.row(id) is some(wanted)
      and (old state).lapses_first(tx.user_id, result.qualification, wanted, tx.now)
  }

  joint = error.found(state.joints.get(id))
  held = state.held_by(tx.user_id, tx.now)
  chosen = qualifications.choose(held, joint.features, tx.now) else fail error.forbidden(
    "no one current qualification of yours covers this joint",
    code: "not_qualified",
  )

  if not state.is_on_board(joint, tx.now) {
    fail error.conflict("this joint isn't on the board", code: "not_open")
  }

  made = Claim { student: tx.user_id, qualification: chosen.id, claimed_at: tx.now }
  state.joints.put(id, Joint { ..joint, stage: :claimed(made) })
  made
}

pub fn release_joint(edit state: State, tx: Tx, id: Str) {
  joint = error.found(state.joints.get(id))
  :claimed(made) = joint.stage else fail error.not_found()
  if not access.may_release(tx, made.student) { fail error.not_found() }
  state.joints.put(id, Joint { ..joint, stage: :open })
}

// This includes those that have ended, since setting the clock back could revive one.
pub fn release_all(edit state: State, student: Str) {
  claim edits_just(
    old state.joints,
    state.joints,
    (_, joint) => joint.stage is :claimed(made) and made.student == student,
    joint => Joint { ..joint, stage: :open },
  )

  claim identical(state, State { ..old state, joints: state.joints })

  ids = state.joints.all_with_key(it => it.claimed_by, student).keys()
  for done, id in ids {
    invariant edits_just(
      old state.joints,
      state.joints,
      (other, _) => ids[..done].has(other),
      joint => Joint { ..joint, stage: :open },
    )

    joint = state.joint(id)
    state.joints.put(id, Joint { ..joint, stage: :open })
  }
}

pub data ClaimView is Json {
  joint: Text,
  job: Text,
  label: Text,
  features: Features,
  qualification: Text,
  claimed_at: Moment,
  finish_before: Moment,
}

pub fn view(state: State, id: Str, made: Claim) -> ClaimView {
  joint = state.joint(id)
  ClaimView {
    joint: id,
    job: state.job(joint).title,
    label: joint.label,
    features: joint.features,
    qualification: made.qualification,
    claimed_at: made.claimed_at,
    finish_before: state.qualification(made).lapses_at(),
  }
}

fn create(caller: SignedIn<Text>, request: Request, id: Str) -> Response {
  database.write(request, caller, (state, tx) => {
    made = claim_joint(edit state, tx, id)
    Created(view(state, id, made)).respond()
  })
}

fn release(caller: SignedIn<Text>, request: Request, id: Str) -> Response {
  database.write(request, caller, (state, tx) => {
    release_joint(edit state, tx, id)
    http.empty(204)
  })
}

fn list(
  caller: MaybeStaff<Text>,
  request: Request,
  student: Str,
  wanted: Wanted,
) -> Page<ClaimView> {
  (permit, now) = (access.permit_record(caller, student), Clock.now())
  database.read(request, state => claims_of(state, permit, wanted, now))
}

pub fn claims_of(state: State, permit: Permit, wanted: Wanted, now: Moment) -> Page<ClaimView> {
  claim every item in result.items {
    state.joints.row(item.joint) is some(joint)
      and joint.stage is :claimed(made)
      and made.student == permit.student
      and item == view(state, item.joint, made)
  }

  rows = state.joints.all_with_key(it => it.claimed_by, permit.student)
  page =
    rows.page(wanted.from, wanted.limit, (id, joint) => { (id, try state.live_claim(joint, now)) })

  prove every pair in page.items {
    state.joints.rows_with(it => it.claimed_by, permit.student).has(pair.0)
  }

  prove every pair in page.items { state.joints.row(pair.0)?.stage == some(:claimed(pair.1)) }
  prove every pair in page.items { pair.1.student == permit.student }
  Page { items: page.items.map(((id, made)) => view(state, id, made)), next: page.next }
}
