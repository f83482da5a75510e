import tasks
import server/scenarios { kill, start }
import ./bodies { mag_standard, plate, StandardBody }
import ./scene {
  Person, cast, Cast, column, created_id, PostedJoint, refusal, sign_up, with_server,
}

with scenarios

test "a passed joint that turns out to be beyond its welder is replaced, and its job waits" {
  with_server(() => {
    Cast { head, ann, bob, .. } = cast()
    [hinge, latch] = head.add_joints(["Hinge", "Latch"]) else panic("two")
    weld = created_id(ann.weld_unsampled(hinge))
    expect ann.weld_unsampled(latch).status() == 201
    expect head.inspect(weld, "passed").status() == 201 and head.job_status(hinge.job) == "ready"
    expect refusal(head.correct(hinge, plate("30"))) == "409 welder_not_qualified"

    before = head.report(hinge)
    reply = head.replace_joint(hinge, plate("30"), "Hinge plate")
    new = PostedJoint { ..hinge, id: created_id(reply) }
    expect new.id != hinge.id and reply.text_at("status") == "open"

    job = head.get("/jobs/{hinge.job}")
    expect job.int_at("joints.size") == 3 and job.json_at("joints.2") == reply.body.trim()
    for i, (label, status, mm) in [
      ("Hinge", "withdrawn", "6.00"),
      ("Latch", "welded", "6.00"),
      ("Hinge plate", "open", "30.00"),
    ] {
      expect job.text_at("joints.{i}.label") == label and job.text_at("joints.{i}.status") == status
      expect job.json_at("joints.{i}.features") == plate(mm)
    }

    expect head.job_status(hinge.job) == "in_progress"
    expect refusal(head.hand_over(hinge.job)) == "409 not_ready"
    after = head.report(hinge)
    expect after.text_at("joints.0.welds.0.weld.verdict.result") == "passed"
    for kept in ["joints.0.welds", "joints.1"] {
      expect after.json_at(kept) == before.json_at(kept)
    }

    expect column(ann.qualifications(), "failures") == ["0"]
    expect ann.owed() == 0 and ann.board().is_empty()

    kill()
    start([])
    expect bob.board() == [new.id]
    redone = bob.weld_unsampled(new)
    expect redone.text_at("called_for") == "rework"
    expect head.job_status(hinge.job) == "awaiting_inspection"
    expect head.inspect(created_id(redone), "passed").status() == 201
    expect head.job_status(hinge.job) == "ready"
  })
}

test "a joint that's replaced while it's away recalls its job, and waits for its return" {
  with_server(() => {
    Cast { head, ann, bob, .. } = cast()
    joint = head.add_joint()
    weld = created_id(ann.weld_unsampled(joint))
    expect head.hand_over(joint.job).status() == 201
    (outcome, status, failures, owed) =
      each(("failed", "recalled", "1", 2), ("passed", "handed_over", "0", 0))
    expect head.inspect(weld, outcome).status() == 201 and head.job_status(joint.job) == status

    new = head.replaced(joint, plate("30"))
    expect head.job_status(joint.job) == "recalled" and bob.board().is_empty()
    expect refusal(bob.claim_joint(new)) == "409 not_open"
    expect column(ann.qualifications(), "failures") == [failures] and ann.owed() == owed
    expect head.take_back(joint.job).status() == 201 and bob.board() == [new.id]
  })
}

test "a replacement needs an instructor, a valid body and an inspected joint, even in a full job" {
  with_server(() => {
    Cast { head, ann, bob, .. } = cast()
    joint = head.add_joints(List.filled<Str>(200, "Hinge"))[0]
    expect refusal(head.replace_joint(joint, plate("30"))) == "409 not_inspected"
    weld = created_id(ann.weld_unsampled(joint))
    expect refusal(head.replace_joint(joint, plate("30"))) == "409 not_inspected"
    expect head.inspect(weld, "failed").status() == 201 and bob.claim_joint(joint).status() == 201

    expect ann.replace_joint(joint, plate("30")).status() == 403
    expect head.post("/joints/{joint.id}/replacement", `{"label":"Hinge"}`).status() == 400
    expect head.replace_joint(joint, plate("30"), "").status() == 400
    expect head.replace_joint(PostedJoint { ..joint, id: "nothing" }, plate("30")).status() == 404
    expect column(bob.claims(), "joint") == [joint.id]

    new = head.replaced(joint, plate("30"))
    expect bob.claims().int_at("items.size") == 0
    expect refusal(bob.finish(joint)) == "409 not_claimed"
    expect refusal(head.replace_joint(joint, plate("30"))) == "409 withdrawn"
    expect refusal(head.replace_joint(new, plate("30"))) == "409 not_inspected"
    job = head.get("/jobs/{joint.job}")
    expect job.int_at("joints.size") == 201 and job.text_at("joints.200.id") == new.id
  })
}

test "a replacement is corrected and replaced like any other joint, and its weld isn't an extra" {
  with_server(() => {
    Cast { head, ann, di, .. } = cast()
    first = head.add_joint()
    expect head.inspect(created_id(ann.weld(first)), "failed").status() == 201
    second = di.replaced(first, plate("30"))
    expect head.correct(second, plate("8")).status() == 200
    redone = ann.weld_unsampled(second)
    expect redone.text_at("called_for") == "rework" and ann.owed() == 2

    expect head.inspect(created_id(redone), "passed").status() == 201
    expect ann.weld_unsampled(head.replaced(second, plate("8"))).text_at("called_for") == "rework"
  })
}

test "withdrawing the replacement of a joint that's away ends the recall, and keeps the record" {
  with_server(() => {
    Cast { head, ann, .. } = cast()
    joint = head.add_joint()
    expect head.inspect(created_id(ann.weld_unsampled(joint)), "passed").status() == 201
    expect head.hand_over(joint.job).status() == 201
    new = head.replaced(joint, plate("30"))
    expect head.job_status(joint.job) == "recalled"

    for _ in 0..2 { expect head.withdraw(new).status() == 204 }

    expect head.job_status(joint.job) == "handed_over"
    report = head.report(joint)
    expect report.int_at("joints.size") == 2
    for at, weld_count in [1, 0] {
      expect report.text_at("joints.{at}.joint.status") == "withdrawn"
      expect report.int_at("joints.{at}.welds.size") == weld_count
    }

    expect report.text_at("joints.0.welds.0.welder") == "ann"
    expect report.text_at("joints.0.welds.0.weld.verdict.result") == "passed"
  })
}

test "a replacement that's retried after a kill gets its first reply, and adds no joint" {
  with_server(() => {
    Cast { head, ann, .. } = cast()
    joint = head.add_joint()
    expect head.inspect(created_id(ann.weld_unsampled(joint)), "passed").status() == 201
    keyed = head.with_key("replacement")
    first = keyed.replace_joint(joint, plate("6"))
    expect first.status() == 201
    kill()
    start([])

    again = keyed.replace_joint(joint, plate("6"))
    expect again.status() == 201 and again.body == first.body
    expect refusal(head.replace_joint(joint, plate("6"))) == "409 withdrawn"
    expect head.get("/jobs/{joint.job}").int_at("joints.size") == 2
  })
}

test "an instructor who replaces and redoes her own joint still needs a colleague's verdict" {
  with_server(() => {
    Cast { head, di, .. } = cast()
    joint = head.add_joint()
    expect head.inspect(created_id(di.weld_unsampled(joint)), "passed").status() == 201
    redone = di.weld_unsampled(di.replaced(joint, plate("6")))
    expect redone.text_at("called_for") == "rework"
    expect refusal(di.inspect(created_id(redone), "passed")) == "403 own_work"
    expect head.job_status(joint.job) == "awaiting_inspection"
  })
}

test "of two replacements and a weld that race, just one is accepted" {
  with_server(() => {
    Cast { head, ann, bob, di } = cast()
    joint = head.add_joint()
    expect head.inspect(created_id(ann.weld(joint)), "failed").status() == 201
    expect bob.claim_joint(joint).status() == 201
    statuses = simulate(only: [], () => tasks.map_index(3, i => match i {
      0 => bob.finish(joint).status()
      1 => head.replace_joint(joint, plate("30")).status()
      else => di.replace_joint(joint, plate("30")).status()
    }))

    expect statuses.sorted() == [201, 409, 409]
    expect (head.status_of(joint), head.report(joint).int_at("joints.size"))
      == if statuses[0] == 201 { ("welded", 1) } else { ("withdrawn", 2) }
  })
}

test "whatever fails, a joint isn't withdrawn without its replacement" {
  with_server(() => {
    Cast { head, ann, .. } = cast()
    joint = head.add_joint()
    expect head.inspect(created_id(ann.weld(joint)), "passed").status() == 201
    reply = simulate(() => head.replace_joint(joint, plate("30")))

    found = (head.status_of(joint), head.report(joint).int_at("joints.size"))
    expect found == ("withdrawn", 2) or (found == ("welded", 1) and reply.end is not :status(201))
  })
}

type Welder = ann | bob
type Event = take_on(Welder) | finish | pass | failure | handover | comeback
type History = List<Event> where it.size <= 10

// Many of these are refused, and then change nothing.
fn play(people: Cast, joint: PostedJoint, history: [Event]) {
  Cast { head, ann, bob, .. } = people
  for event in history {
    match event {
      :take_on(welder) => _ = (if welder is :ann { ann } else { bob }).claim_joint(joint)
      :finish => _ = (ann.finish_unsampled(joint), bob.finish_unsampled(joint))
      :pass => judge_latest(head, joint, "passed")
      :failure => judge_latest(head, joint, "failed")
      :handover => _ = head.hand_over(joint.job)
      :comeback => _ = head.take_back(joint.job)
    }
  }
}

fn judge_latest(head: Person, joint: PostedJoint, outcome: Str) {
  report = head.report(joint)
  count = report.int_at("joints.0.welds.size")
  if count > 0 {
    _ = head.inspect(report.text_at("joints.0.welds.{count - 1}.weld.id"), outcome)
  }
}

test "whatever became of a joint, it can be put right, and goes home only as a cleared weld" (
  first: Welder,
  history: History,
) {
  set_time_limit(120s)
  with_server(() => {
    people = cast()
    (head, cy) = (people.head, sign_up("cy"))
    _ = head.qualify(cy, "12", StandardBody { ..mag_standard, thickest: `{"percent":500}` })
    joint = head.add_joint()
    play(people, joint, [Event.take_on(first)] + history)

    // Bob is cleared for the first of these, and only Cy for the second.
    mm = each("30.00", "50.00")
    _ = head.release(joint)
    judge_latest(head, joint, "passed")
    record = head.report(joint).json_at("joints.0.welds")
    is_corrected = head.correct(joint, plate(mm)).status() == 200
    (wanted, at) = if is_corrected { (joint, 0) } else { (head.replaced(joint, plate(mm)), 1) }

    report = head.report(joint)
    expect report.json_at("joints.0.welds") == record
    expect report.json_at("joints.{at}.joint.features") == plate(mm)
    if report.json_at("is_ready") == "true" {
      latest = report.int_at("joints.{at}.welds.size") - 1
      expect mm == "30.00" and report.text_at("joints.{at}.welds.{latest}.welder") == "bob"
    } else {
      _ = head.take_back(joint.job)
      expect refusal(head.hand_over(joint.job)) == "409 not_ready"
      expect head.inspect(created_id(cy.weld(wanted)), "passed").status() == 201
      expect head.hand_over(joint.job).status() == 201
    }
  })
}
