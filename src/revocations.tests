import tasks
import server/scenarios
import ./bodies { sampled_at }
import ./scene { cast, Cast, column, created_id, log_in, Person, PostedJoint, sign_up, with_server }

with scenarios

fn is_ready(head: Person, joint: PostedJoint) -> Bool {
  head.get("/jobs/{joint.job}/report").json_at("is_ready") == "true"
}

test "a revocation calls in the welds that nobody has looked at" {
  with_server(() => {
    (head, ann) = (log_in("head"), sign_up("ann"))
    wrong = head.qualify(ann, standard: sampled_at(1, 1, 1))
    joints = List.filled_by(3, _ => head.add_joint())
    welds = joints.map(joint => created_id(ann.weld_unsampled(joint)))
    expect head.inspect(welds[0], "passed").status() == 201

    for _ in 0..2 {
      expect head.revoke(ann, wrong).status() == 204
      expect head.waiting() == [welds[1], welds[2]] and ann.owed() == 0
      expect column(head.get("/inspections"), "called_for") == ["revoked", "revoked"]
      expect joints.map(joint => is_ready(head, joint)) == [true, false, false]
    }

    expect head.inspect(welds[1], "passed").status() == 201 and is_ready(head, joints[1])
    expect head.inspect(welds[2], "failed").status() == 201
    expect head.status_of(joints[2]) == "open" and ann.owed() == 2
  })
}

test "neither a failure nor a revocation takes an instructor's welds, which are already waiting" {
  with_server(() => {
    Cast { head, di, .. } = cast()
    welds = List.filled_by(3, _ => created_id(di.weld_unsampled(head.add_joint())))
    expect head.inspect(welds[2], "failed").status() == 201
    expect di.reasons(welds) == ["instructor", "instructor", "instructor"] and di.owed() == 2

    expect head.revoke(di, di.qualifications().text_at("items.0.id")).status() == 204
    expect di.reasons(welds) == ["instructor", "instructor", "instructor"] and di.owed() == 2
    expect head.waiting() == welds[..2]
  })
}

test "a weld that's finished as its qualification is revoked is refused or called in" {
  with_server(() => {
    (head, ann) = (log_in("head"), sign_up("ann"))
    (wrong, joint) = (head.qualify(ann, standard: sampled_at(1, 1, 1)), head.add_joint())
    expect ann.claim_joint(joint).status() == 201
    statuses = simulate(only: [], () => tasks.map_index(2, i => {
      (if i == 0 { ann.finish(joint) } else { head.revoke(ann, wrong) }).status()
    }))

    expect statuses == if head.waiting().size == 1 { [201, 204] } else { [409, 204] }
    expect not is_ready(head, joint)
  })
}
