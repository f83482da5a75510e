// Helpers for the tests that run the real server on a simulated network, disk and clock.
import json
import server/scenarios { Reply, TestClient, anonymous, as_user }
import ./bodies { job_json, joint_json, mag_standard, plate, standard_for, StandardBody }
import ./main

pub data Person { id: Text, client: TestClient }

pub fn with_server(scene: fn()) {
  scenarios.run(main.main, settings: ["HEAD_NAME=head", "HEAD_PASSWORD=head password"], scene)
}

fn enter(path: Str, name: Str) -> Person {
  reply = anonymous().post(path, "name={name}&password={name}+password", :form)
  Person { id: reply.text_at("id"), client: as_user(name).with_login(reply) }
}

pub fn sign_up(name: Str) -> Person { enter("/join", name) }
pub fn log_in(name: Str) -> Person { enter("/login", name) }

pub fn Person.get(self, path: Str) -> Reply { @client.get(path) }
pub fn Person.post(self, path: Str, body: Str = "") -> Reply { @client.post(path, body) }
pub fn Person.put(self, path: Str, body: Str) -> Reply { @client.put(path, body) }
pub fn Person.delete(self, path: Str) -> Reply { @client.delete(path) }

// The same person, who sends that idempotency key with each request.
pub fn Person.with_key(self, key: Str) -> Person {
  Person { ..self, client: @client.with_header("idempotency-key", key) }
}

// A refusal's status and code, as in "409 taken".
pub fn refusal(reply: Reply) -> Text { "{reply.status()} {reply.text_at("error")}" }

pub fn created_id(reply: Reply) -> Text {
  expect reply.status() == 201
  reply.text_at("id")
}

pub fn Person.define(self, standard: StandardBody) -> Reply { @post("/standards", standard.json()) }

// Sends a test piece's result. `mm` is its thickness, as JSON.
pub fn Person.judge_piece(
  self,
  student: Person,
  standard: Str,
  mm: Str,
  outcome: Str = "passed",
) -> Reply {
  @post(
    "/students/{student.id}/test-pieces",
    "\{\"standard\":\"{standard}\",\"thickness_mm\":{mm},\"result\":\"{outcome}\"}",
  )
}

// Defines a standard and passes the student's piece for it. Returns the qualification's id.
pub fn Person.qualify(
  self,
  student: Person,
  mm: Str = "10",
  standard: StandardBody = mag_standard,
) -> Text {
  created_id(@judge_piece(student, created_id(@define(standard)), mm))
}

pub const cast_standard = StandardBody {
  ..standard_for("mag", "flat"),
  max_mm: 20,
  percents: (20, 20, 50),
}

pub data Cast { head: Person, ann: Person, bob: Person, di: Person }

// Ann and Di are qualified for flat MAG from 3 to 20 mm, and Bob from 3 to 40 mm. Di is an
// instructor.
pub fn cast() -> Cast {
  (head, ann, bob, di) = (log_in("head"), sign_up("ann"), sign_up("bob"), sign_up("di"))
  for (welder, mm) in [(ann, "10"), (bob, "20"), (di, "10")] {
    _ = head.qualify(welder, mm, cast_standard)
  }

  expect head.give_role(di, "instructor").status() == 204
  Cast { head, ann, bob, di }
}

// The lists under /students/:student.
pub const record_lists: List<Text> = ["test-pieces", "qualifications", "claims", "welds"]

pub fn Person.qualifications(self) -> Reply { @get("/students/{@id}/qualifications") }

// One field of each item in a list.
pub fn column(list: Reply, field: Str) -> List<Text> {
  List.filled_by(list.int_at("items.size"), i => list.text_at("items.{i}.{field}"))
}

pub fn Person.statuses(self) -> List<Text> { column(@qualifications(), "status") }

pub fn Person.revoke(self, student: Person, qualification: Str) -> Reply {
  @post("/students/{student.id}/qualifications/{qualification}/revocation")
}

pub data PostedJoint { id: Text, job: Text }

// Takes in a job of one joint.
pub fn Person.add_joint(self, features: Text = plate("6")) -> PostedJoint {
  reply = @post("/jobs", job_json([joint_json(features)]))
  PostedJoint { job: created_id(reply), id: reply.text_at("joints.0.id") }
}

// Takes in one job, with a joint of 6 mm for each label.
pub fn Person.add_joints(self, labels: [Str]) -> List<PostedJoint> {
  reply = @post("/jobs", job_json(labels.map(label => joint_json(plate("6"), label))))
  job = created_id(reply)
  List.filled_by(labels.size, i => PostedJoint { job, id: reply.text_at("joints.{i}.id") })
}

pub fn Person.report(self, joint: PostedJoint) -> Reply { @get("/jobs/{joint.job}/report") }
pub fn Person.claims(self) -> Reply { @get("/students/{@id}/claims") }

pub fn Person.correct(self, joint: PostedJoint, features: Str, label: Str = "Hinge") -> Reply {
  @put("/joints/{joint.id}", joint_json(features, label))
}

pub fn Person.replace_joint(
  self,
  joint: PostedJoint,
  features: Str,
  label: Str = "Hinge",
) -> Reply {
  @post("/joints/{joint.id}/replacement", joint_json(features, label))
}

// Returns the joint that takes its place.
pub fn Person.replaced(self, joint: PostedJoint, features: Str) -> PostedJoint {
  PostedJoint { ..joint, id: created_id(@replace_joint(joint, features)) }
}

pub fn Person.withdraw(self, joint: PostedJoint) -> Reply { @post("/joints/{joint.id}/withdrawal") }

pub fn Person.status_of(self, joint: PostedJoint) -> Text {
  @get("/jobs/{joint.job}").text_at("joints.0.status")
}

// The job, its report and the jobs list all have to agree on it.
pub fn Person.job_status(self, job: Str) -> Text {
  status = @get("/jobs/{job}").text_at("status")
  expect @get("/jobs/{job}/report").text_at("status") == status
  listed = @get("/jobs?limit=200&status={status}")
  expect column(listed, "id").has(job) and column(listed, "status").all(it => it == status)
  status
}

// The ids of the joints on their board, in order.
pub fn Person.board(self) -> List<Text> { column(@get("/board"), "joint") }

pub fn Person.claim_joint(self, joint: PostedJoint) -> Reply { @post("/joints/{joint.id}/claim") }
pub fn Person.release(self, joint: PostedJoint) -> Reply { @delete("/joints/{joint.id}/claim") }
pub fn Person.finish(self, joint: PostedJoint) -> Reply { @post("/joints/{joint.id}/weld") }
pub fn Person.welds(self) -> Reply { @get("/students/{@id}/welds?limit=200") }

// Claims the joint and finishes it.
pub fn Person.weld(self, joint: PostedJoint) -> Reply {
  expect @claim_joint(joint).status() == 201
  @finish(joint)
}

// Has the server draw a number that the random sample picks, whatever its rate.
pub fn Person.weld_sampled(self, joint: PostedJoint) -> Reply {
  Random.below.answer_next(0)
  @weld(joint)
}

// These two have the server draw a number that the random sample doesn't pick.
pub fn Person.finish_unsampled(self, joint: PostedJoint) -> Reply {
  Random.below.answer_next(99)
  @finish(joint)
}

pub fn Person.weld_unsampled(self, joint: PostedJoint) -> Reply {
  expect @claim_joint(joint).status() == 201
  @finish_unsampled(joint)
}

// Takes in that many jobs of one joint, and has the student weld each without its being called in.
// Returns the ids of the jobs, and of their welds.
pub fn Person.jobs_welded_by(
  self,
  student: Person,
  count: Size,
  features: Text = plate("6"),
) -> (List<Text>, List<Text>) {
  work = List.filled_by(count, _ => {
    joint = @add_joint(features)
    weld = student.weld_unsampled(joint)
    expect weld.json_at("called_for") == "null"
    (joint.job, created_id(weld))
  })

  (work.map(one => one.0), work.map(one => one.1))
}

// What each of these welds of theirs was called in for, or "none".
pub fn Person.reasons(self, welds: [Text]) -> List<Text> {
  work = @welds()
  ids = column(work, "id")
  welds.map(weld => {
    at = ids.find(weld) else panic("it's their weld")
    work.json_at("items.{at}.called_for").replace("null", "none").replace(`"`, "")
  })
}

pub fn Person.owed(self) -> Int { @welds().int_at("extras_owed") }

// The ids of the welds that are waiting for inspection.
pub fn Person.waiting(self) -> List<Text> { column(@get("/inspections?limit=200"), "id") }

pub fn Person.inspect(self, weld: Str, outcome: Str, remarks: Str? = none) -> Reply {
  verdict = json.object().put("result", outcome)
  body = if remarks is some(text) {
    verdict.put("remarks", text).finish()
  } else {
    verdict.finish()
  }

  @post("/welds/{weld}/verdict", body)
}

pub fn Person.give_role(self, other: Person, role: Str) -> Reply {
  @put("/people/{other.id}/role", "\{\"role\":\"{role}\"}")
}

pub fn Person.hand_over(self, job: Str, note: Str = "Mr Hill") -> Reply {
  @post("/jobs/{job}/handover", json.object().put("note", note).finish())
}

pub fn Person.take_back(self, job: Str, note: Str = "It sags") -> Reply {
  @post("/jobs/{job}/return", json.object().put("note", note).finish())
}

// Takes in a job, and withdraws its only joint.
pub fn Person.ready_job(self) -> Text {
  joint = @add_joint()
  expect @withdraw(joint).status() == 204
  joint.job
}
