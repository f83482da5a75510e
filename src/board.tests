import server/scenarios { day, wait }
import ./bodies { mag_standard, plate, StandardBody }
import ./scene { cast, Cast, column, cast_standard, log_in, sign_up, with_server }

with scenarios

test "the board has only the open joints that the student is cleared for" {
  with_server(() => {
    (head, ann, bob) = (log_in("head"), sign_up("ann"), sign_up("bob"))
    for student in [ann, bob] { _ = head.qualify(student) }
    (open, taken, withdrawn) = (head.add_joint(), head.add_joint(), head.add_joint())
    _ = head.add_joint(plate("21"))
    expect bob.claim_joint(taken).status() == 201
    expect head.withdraw(withdrawn).status() == 204
    expect ann.board() == [open.id]
    expect sign_up("stranger").board() == []

    wait(day * 10)
    expect ann.board() == []
    _ = head.qualify(ann)
    expect ann.board() == [open.id, taken.id]
  })
}

test "the board and a claim favor the skill that would lapse first" {
  with_server(() => {
    (head, ann) = (log_in("head"), sign_up("ann"))
    _ = head.qualify(ann, "10")
    at_risk = head.qualify(ann, "3", StandardBody { ..mag_standard, lapse_days: 2 })
    thick = head.add_joint(plate("15"))
    (thin, later) = (head.add_joint(plate("4")), head.add_joint(plate("5")))
    expect ann.board() == [thin.id, later.id, thick.id]
    expect ann.get("/board").text_at("items.0.qualification") == at_risk

    window = ann.get("/board?skip=1&limit=1")
    expect window.int_at("total") == 3 and window.int_at("items.size") == 1
    expect window.text_at("items.0.joint") == later.id
    expect ann.get("/board?skip=9").int_at("items.size") == 0
    expect ann.claim_joint(thin).text_at("qualification") == at_risk
  })
}

test "an instructor sees who is cleared for a joint" {
  with_server(() => {
    (head, ann, bob) = (log_in("head"), sign_up("ann"), sign_up("bob"))
    _ = (head.qualify(ann, "3"), head.qualify(bob, "10"))
    path = "/joints/{head.add_joint(plate("7")).id}/cleared"
    expect head.get(path).int_at("items.size") == 1
    expect head.get(path).text_at("items.0.student") == bob.id
    wait(day * 10)
    expect head.get(path).int_at("items.size") == 0
  })
}

test "the cleared list has each covering qualification of those who haven't left, at any stage" {
  with_server(() => {
    Cast { head, ann, bob, di } = cast()
    _ = head.qualify(ann, "10", cast_standard)
    joint = head.add_joint()
    path = "/joints/{joint.id}/cleared"
    everyone = [ann, ann, bob, di].map(person => person.id).sorted()
    expect column(head.get(path), "student").sorted() == everyone
    expect head.withdraw(joint).status() == 204
    expect column(head.get(path), "student").sorted() == everyone

    expect head.give_role(ann, "left").status() == 204
    expect column(head.get(path), "student").sorted() == everyone.filter(id => id != ann.id)
    expect head.give_role(ann, "student").status() == 204
    expect column(head.get(path), "student").sorted() == everyone
  })
}
