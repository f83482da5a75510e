// Tests that find every route by themselves.
import server/access_test { Customer }
import server/request_search
import server/scenarios
import ./bodies { plate, standard_for }
import ./ranges { Position, Process }
import ./scene { log_in, sign_up, with_server }

with scenarios

// A customer here is one student, with a record that has been through each stage.
fn set_up_student(name: Str) -> Customer {
  (student, spare, head) = (sign_up(name), log_in(name), log_in("head"))
  _ = head.qualify(student)
  expect head.give_role(student, "student").status() == 204
  job = head.ready_job()
  for moved in [head.hand_over(job), head.take_back(job)] { expect moved.status() == 201 }
  expect head.correct(head.add_joint(), plate("8"), "Latch").status() == 200
  (released, kept) = (head.add_joint(), head.add_joint())
  for joint in [released, kept] { expect student.claim_joint(joint).status() == 201 }
  expect student.release(released).status() == 204
  for outcome in ["passed", "failed"] {
    weld = student.weld(head.add_joint()).text_at("id")
    expect head.inspect(weld, outcome, "Seen with {name}").status() == 201
  }

  redone = head.add_joint()
  expect head.inspect(student.weld(redone).text_at("id"), "passed").status() == 201
  expect head.replace_joint(redone, plate("8")).status() == 201

  // The session that logs out has to have used these ids, for the test to try them afterward.
  expect spare.weld(head.add_joint()).status() == 201
  expect spare.claim_joint(head.add_joint()).status() == 201
  expect spare.welds().status() == 200
  Customer {
    people: [student.client],
    staff: [head.client],
    staff_only: [
      "POST /standards",
      "POST /students/:student/test-pieces",
      "/jobs/*",
      "POST /students/:student/qualifications/:id/revocation",
      "POST /standards/:id/retirement",
      "/people/*",
      "POST /welds/:id/verdict",
      "GET /inspections",
      "GET /joints/:id/cleared",
      "PUT /joints/:id",
      "POST /joints/:id/replacement",
      "POST /joints/:id/withdrawal",
    ],
    leavers: [(spare.client, spare.client.new_request("POST", "/logout", ""))],
  }
}

// A standard has to cover its own piece, so the access test can't vary one of its inputs alone.
fn set_up_with_each_standard(name: Str) -> Customer {
  head = log_in("head")
  for at, process in Process.all {
    position = Position.all[at % Position.all.size]
    expect head.define(standard_for(process.name, position.name)).status() == 201
  }

  set_up_student(name)
}

test "each route keeps students apart" {
  set_time_limit(5m)
  access_test.run(with_server, set_up_with_each_standard, [
    // An open joint is for any student who is cleared for it.
    :shared_input("POST /joints/:id/claim", "id"),
    :shared_reply("GET /board"),
    :shared_reply("GET /standards"),
  ])
}

// This fails if a generated request breaks a rule in rules/, causes a panic or gets a 500.
test "no sequence of requests breaks a rule" (seed: request_search.Seed) {
  set_time_limit(5m)
  request_search.run(with_server, seed, set_up_student)
}
