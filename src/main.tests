// Tests that find every route by themselves.
import server/access_test { Customer }
import server/request_search
import server/scenarios
import ./scene { log_in, sign_up, with_server }

with scenarios

// A customer here is one student, with a record that has been through each stage.
fn set_up_student(name: Str) -> Customer {
  (student, spare, head) = (sign_up(name), log_in(name).client, log_in("head"))
  _ = head.qualify(student)
  _ = head.post("/joints/{head.add_joint().id}/withdrawal")
  (released, kept) = (head.add_joint(), head.add_joint())
  for joint in [released, kept] { expect student.claim_joint(joint).status() == 201 }
  expect student.delete("/joints/{released.id}/claim").status() == 204
  for outcome in ["passed", "failed"] {
    expect head.inspect(student.weld(head.add_joint()).text_at("id"), outcome).status() == 201
  }

  expect student.weld(head.add_joint()).status() == 201
  Customer {
    people: [student.client],
    staff: [head.client],
    staff_only: [
      "POST /standards",
      "POST /students/:student/test-pieces",
      "/jobs/*",
      "POST /students/:student/qualifications/:id/revocation",
      "POST /standards/:id/retirement",
      "/people/*",
      "POST /welds/:id/verdict",
      "GET /inspections",
      "GET /joints/:id/cleared",
      "POST /joints/:id/withdrawal",
    ],
    leavers: [(spare, spare.new_request("POST", "/logout", ""))],
  }
}

test "each route keeps students apart" {
  set_time_limit(5m)
  access_test.run(with_server, set_up_student, [
    // An open joint is for any student who is cleared for it.
    :shared_input("POST /joints/:id/claim", "id"),
    :shared_reply("GET /board"),
    :shared_reply("GET /standards"),
  ])
}

// This fails if a generated request breaks a rule in state.stet, causes a panic or gets a 500.
test "no sequence of requests breaks a rule" (seed: request_search.Seed) {
  set_time_limit(5m)
  request_search.run(with_server, seed, set_up_student)
}
