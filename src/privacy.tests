// Most of these play a scene twice, with one difference in Ann's record. Bob then tries every
// route, and has to be sent the same both times, down to each count, order and refusal.
import server/scenarios { anonymous }
import server/two_worlds
import ./bodies { job_json, joint_json, mag_standard, plate }
import ./scene { created_id, log_in, PostedJoint, record_lists, sign_up, with_server }

with scenarios

test "Bob can't tell that Ann has taken a test" {
  set_time_limit(5m)
  outcome = each("passed", "failed")
  two_worlds.run(with_server, worlds => {
    (head, ann, bob) = (log_in("head"), sign_up("ann"), sign_up("bob"))
    standard = created_id(head.define(mag_standard))
    _ = (head.judge_piece(bob, standard, "10"), head.add_joint())
    _ = worlds.secretly(
      owner: ann.client,
      outsiders: [bob.client, anonymous()],
      () => head.judge_piece(ann, standard, "10", outcome),
    )
  })
}

test "Bob can't tell that Ann's qualification was revoked" {
  set_time_limit(5m)
  two_worlds.run(with_server, worlds => {
    (head, ann, bob) = (log_in("head"), sign_up("ann"), sign_up("bob"))
    (anns, _, _) = (head.qualify(ann), head.qualify(bob), head.add_joint())
    _ = worlds.secretly(owner: ann.client, outsiders: [bob.client], () => head.revoke(ann, anns))
  })
}

test "Bob can't tell who has claimed a joint" {
  set_time_limit(5m)
  two_worlds.run(with_server, worlds => {
    (head, ann, bob, cy) = (log_in("head"), sign_up("ann"), sign_up("bob"), sign_up("cy"))
    for student in [ann, bob, cy] { _ = head.qualify(student) }
    joint = head.add_joint()
    _ = worlds.secretly_either(
      owner: ann.client,
      outsiders: [bob.client],
      () => ann.claim_joint(joint),
      () => cy.claim_joint(joint),
    )

    _ = (bob.claim_joint(joint), bob.finish(joint), bob.release(joint))
  })
}

// A failed joint goes back on the board, so this one is too thick for Bob.
test "Bob can't tell whether Ann's weld passed" {
  set_time_limit(5m)
  two_worlds.run(with_server, worlds => {
    (head, ann, bob) = (log_in("head"), sign_up("ann"), sign_up("bob"))
    _ = (head.qualify(ann, "10"), head.qualify(bob, "4"))
    joint = head.add_joint(plate("15"))
    weld = created_id(ann.weld(joint))
    _ = worlds.secretly_either(
      owner: ann.client,
      outsiders: [bob.client],
      () => head.inspect(weld, "failed"),
      () => head.inspect(weld, "passed"),
    )

    _ = (bob.claim_joint(joint), bob.finish(joint), bob.weld(head.add_joint()))
  })
}

test "Bob can't tell whose weld he is redoing, or what was wrong with it" {
  set_time_limit(5m)
  two_worlds.run(with_server, worlds => {
    (head, ann, bob, cy) = (log_in("head"), sign_up("ann"), sign_up("bob"), sign_up("cy"))
    for student in [ann, bob, cy] { _ = head.qualify(student) }
    joint = head.add_joint()
    _ = worlds.secretly_either(
      owner: ann.client,
      outsiders: [bob.client],
      () => head.inspect(created_id(ann.weld(joint)), "failed", "Undercut"),
      () => head.inspect(created_id(cy.weld(joint)), "failed", "Porosity"),
    )

    _ = (bob.get("/board"), bob.weld(joint))
  })
}

test "Bob can't tell whose job he is welding" {
  set_time_limit(5m)
  two_worlds.run(with_server, worlds => {
    (head, bob) = (log_in("head"), sign_up("bob"))
    _ = head.qualify(bob)
    job = job_json(["6", "7", "8"].map(mm => joint_json(plate(mm))))
    _ = worlds.secretly_either(
      owner: head.client,
      outsiders: [bob.client],
      () => head.post("/jobs", job),
      () => head.post("/jobs", job.replace("Hill Farm", "Dale Farm")),
    )

    board = bob.board()
    for joint in board[..2] { expect bob.post("/joints/{joint}/claim").status() == 201 }
    expect bob.post("/joints/{board[0]}/weld").status() == 201
    id = head.get("/jobs").text_at("items.0.id")
    _ = (bob.hand_over(id), bob.take_back(id))
    open = PostedJoint { id: board[2], job: id }
    _ = (bob.correct(open, plate("9")), bob.replace_joint(open, plate("9")))
  })
}

test "Bob can't tell that a job which he welded has been handed over" {
  set_time_limit(5m)
  two_worlds.run(with_server, worlds => {
    (head, bob) = (log_in("head"), sign_up("bob"))
    _ = head.qualify(bob)
    joint = head.add_joint()
    expect head.inspect(created_id(bob.weld(joint)), "passed").status() == 201
    _ = worlds.secretly(
      owner: head.client,
      outsiders: [bob.client],
      () => head.hand_over(joint.job),
    )
    _ = (bob.hand_over(joint.job), bob.take_back(joint.job), bob.correct(joint, plate("9")))
    _ = bob.replace_joint(joint, plate("9"))
  })
}

test "each list of a record comes in pages, and another student's cursor leads to none of theirs" {
  with_server(() => {
    (head, ann, bob) = (log_in("head"), sign_up("ann"), sign_up("bob"))
    for student in [ann, bob, ann, bob] {
      _ = head.qualify(student)
      expect student.weld(head.add_joint()).status() == 201
      expect student.claim_joint(head.add_joint()).status() == 201
    }

    for list in record_lists {
      for (student, other) in [(ann, bob), (bob, ann)] {
        path = "/students/{student.id}/{list}"
        (whole, first) = (student.get(path), student.get("{path}?limit=1"))
        second = student.get("{path}?limit=1&from={first.text_at("next")}")
        expect whole.json_at("items") == "[{first.json_at("items.0")},{second.json_at("items.0")}]"
        expect second.json_at("next") == "null"

        borrowed = other.get("/students/{other.id}/{list}?limit=1").text_at("next")
        expect student.get("{path}?from={borrowed}").body == whole.body
      }
    }
  })
}
