import server/scenarios { day, wait }
import ./bodies { mag_standard }
import ./scene { created_id, log_in, Person, refusal, sign_up, with_server }

with scenarios

test "a passed piece earns its standard's range, and a failed one earns nothing" {
  with_server(() => {
    (head, ann) = (log_in("head"), sign_up("ann"))
    standard = created_id(head.define(mag_standard))
    expect head.judge_piece(ann, standard, "12", "failed").json_at("qualification") == "null"
    id = created_id(head.judge_piece(ann, standard, "6.25"))

    held = ann.qualifications()
    expect held.int_at("items.size") == 1 and held.text_at("items.0.id") == id
    expect held.json_at("items.0.range")
      == `{"processes":["mag","mig"],"positions":["flat","vertical_up"],"min_mm":3.00,"max_mm":12.50}`

    first = ann.get("/students/{ann.id}/test-pieces?limit=1")
    expect first.text_at("items.0.result") == "failed"
    second = ann.get("/students/{ann.id}/test-pieces?limit=1&from={first.text_at("next")}")
    expect second.text_at("items.0.examiner") == head.id and second.json_at("next") == "null"
  })
}

test "an unused qualification lapses" {
  with_server(() => {
    ann = sign_up("ann")
    _ = log_in("head").qualify(ann)
    wait(day * 10 - 1m)
    expect ann.qualifications().text_at("items.0.status") == "current"
    wait(1m)
    expect ann.qualifications().text_at("items.0.status") == "lapsed"
  })
}

test "a test piece has to fit its standard, and be someone else's" {
  with_server(() => {
    (head, ann) = (log_in("head"), sign_up("ann"))
    standard = created_id(head.define(mag_standard))
    for mm in ["2.99", "12.01"] {
      expect refusal(head.judge_piece(ann, standard, mm)) == "400 wrong_thickness"
    }

    expect refusal(head.judge_piece(head, standard, "10")) == "403 own_work"
    expect ann.judge_piece(ann, standard, "10").status() == 403
    expect head.judge_piece(ann, "nothing", "10").status() == 404
    expect head.judge_piece(Person { ..ann, id: "nobody" }, standard, "10").status() == 404
    expect ann.qualifications().int_at("items.size") == 0
  })
}

test "a record is for its student and the instructors" {
  with_server(() => {
    (head, ann, bob) = (log_in("head"), sign_up("ann"), sign_up("bob"))
    _ = head.qualify(ann)
    for list in ["qualifications", "test-pieces"] {
      expect head.get("/students/{ann.id}/{list}").int_at("items.size") == 1
      expect bob.get("/students/{ann.id}/{list}").status() == 404
      expect head.get("/students/nobody/{list}").status() == 404
    }
  })
}

test "a qualification that was recorded wrongly can be revoked, which ends its claims" {
  with_server(() => {
    (head, ann) = (log_in("head"), sign_up("ann"))
    path = "/students/{ann.id}/qualifications/{head.qualify(ann)}/revocation"
    joint = head.add_joint()
    expect ann.claim_joint(joint).status() == 201
    expect ann.post(path).status() == 403
    for _ in 0..2 { expect head.post(path).status() == 204 }
    expect ann.qualifications().text_at("items.0.status") == "revoked"
    expect refusal(ann.finish(joint)) == "409 claim_ended"
    expect refusal(ann.claim_joint(joint)) == "403 not_qualified"
  })
}
