import tasks
import server/scenarios { day, move_clock, wait }
import ./bodies { plate }
import ./scene { created_id, log_in, refusal, sign_up, with_server }

with scenarios

test "a weld keeps its own qualification current, and no other" {
  with_server(() => {
    (head, ann) = (log_in("head"), sign_up("ann"))
    (_, used) = (head.qualify(ann, "3"), head.qualify(ann, "10"))
    wait(day * 9)
    joint = head.add_joint(plate("15"))
    expect ann.weld(joint).text_at("qualification") == used
    expect head.status_of(joint) == "welded"
    expect ann.welds().text_at("items.0.joint") == joint.id

    wait(day * 9)
    expect ann.qualifications().text_at("items.0.status") == "lapsed"
    expect ann.qualifications().text_at("items.1.status") == "current"
    wait(day)
    expect ann.qualifications().text_at("items.1.status") == "lapsed"
  })
}

test "a weld that's finished while the clock is slow doesn't cost its student the qualification" {
  with_server(() => {
    (head, ann) = (log_in("head"), sign_up("ann"))
    (_, joint) = (head.qualify(ann), head.add_joint())
    lapses_at = ann.qualifications().text_at("items.0.lapses_at")
    move_clock(day * -20)
    expect ann.weld(joint).status() == 201
    move_clock(day * 20)
    expect ann.qualifications().text_at("items.0.status") == "current"
    expect ann.qualifications().text_at("items.0.lapses_at") == lapses_at
  })
}

// NOTES.md states this limit.
test "setting the clock back undoes a lapse, and nothing that was saved" {
  with_server(() => {
    head = log_in("head")
    (ann, bob, cy, di) = (sign_up("ann"), sign_up("bob"), sign_up("cy"), sign_up("di"))
    (_, _, revoked) = (head.qualify(ann), head.qualify(bob), head.qualify(cy))
    taken_over = head.add_joint()
    expect ann.claim_joint(taken_over).status() == 201
    wait(day * 9)
    for _ in 0..2 {
      expect head.inspect(created_id(bob.weld(head.add_joint())), "failed").status() == 201
    }

    expect head.revoke(cy, revoked).status() == 204
    wait(day * 2)
    expect ann.qualifications().text_at("items.0.status") == "lapsed"
    _ = head.qualify(di)
    expect di.claim_joint(taken_over).status() == 201

    move_clock(day * -5)
    statuses = [ann, bob, cy].map(student => student.qualifications().text_at("items.0.status"))
    expect statuses == ["current", "suspended", "revoked"]
    expect refusal(ann.finish(taken_over)) == "409 not_claimed"
    expect di.finish(taken_over).status() == 201
  })
}

test "finishing an old claim doesn't bring a lapsed qualification back" {
  with_server(() => {
    (head, ann) = (log_in("head"), sign_up("ann"))
    _ = head.qualify(ann)
    joint = head.add_joint()
    wait(day * 9)
    expect ann.claim_joint(joint).status() == 201
    wait(day)
    expect refusal(ann.finish(joint)) == "409 claim_ended"
    expect ann.qualifications().text_at("items.0.status") == "lapsed"

    // Nor does a new test piece bring the old claim back.
    _ = head.qualify(ann)
    expect refusal(ann.finish(joint)) == "409 claim_ended"
    expect ann.weld(joint).status() == 201
  })
}

test "only its claimant finishes a joint, and then it stays welded" {
  with_server(() => {
    (head, ann, bob) = (log_in("head"), sign_up("ann"), sign_up("bob"))
    for student in [ann, bob] { _ = head.qualify(student) }
    joint = head.add_joint()
    expect refusal(ann.finish(joint)) == "409 not_claimed"
    expect ann.claim_joint(joint).status() == 201
    expect refusal(bob.finish(joint)) == "409 not_claimed"
    expect ann.finish(joint).status() == 201
    expect refusal(ann.finish(joint)) == "409 not_claimed"
    expect refusal(bob.claim_joint(joint)) == "409 not_open"
    expect refusal(head.withdraw(joint)) == "409 welded"
    expect bob.board() == []
  })
}

test "a joint that's finished as it's withdrawn ends up as just one of those" {
  with_server(() => {
    (head, ann) = (log_in("head"), sign_up("ann"))
    _ = head.qualify(ann)
    joint = head.add_joint()
    expect ann.claim_joint(joint).status() == 201
    statuses = simulate(only: [], () => tasks.map_index(2, i => {
      (if i == 0 { ann.finish(joint) } else { head.withdraw(joint) }).status()
    }))

    expect statuses == if head.status_of(joint) == "welded" { [201, 409] } else { [409, 204] }
  })
}

test "a weld's record says who did what, and when" {
  with_server(() => {
    (head, ann) = (log_in("head"), sign_up("ann"))
    (skill, joint) = (head.qualify(ann), head.add_joint())
    lapses_at = ann.qualifications().text_at("items.0.lapses_at")
    wait(day)
    made = ann.claim_joint(joint)
    expect made.text_at("finish_before") == lapses_at
    wait(day)
    id = created_id(ann.finish(joint))
    wait(day)
    expect head.inspect(id, "passed", "Neat").status() == 201

    // A scene starts on the first of March.
    work = ann.welds()
    days = [("claimed_at", "02"), ("finished_at", "03"), ("verdict.inspected_at", "04")]
    for (field, date) in days {
      expect work.text_at("items.0.{field}").starts_with("2027-03-{date}")
    }

    fields: List<(Text, Text)> = [
      ("id", id),
      ("job", "Farm gate"),
      ("joint", joint.id),
      ("label", "Hinge"),
      ("student", ann.id),
      ("qualification", skill),
      ("qualified_until", lapses_at),
      ("verdict.inspector", head.id),
      ("verdict.remarks", "Neat"),
    ]

    for (field, value) in fields { expect work.text_at("items.0.{field}") == value }
  })
}
