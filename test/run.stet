// Runs the built server on real sockets and files, with the largest jobs and a long board.
//
// This starts in an empty folder, with the program's path in PROGRAM, a free port in PORT, and its
// address in URL.
import exec
import json { Json }
import settings
import unix
import web

data Joined is Json { id: Text, token: Text }
data Made is Json { id: Text }
data Job is Json { id: Text, joints: List<Made> }
data Board is Json { total: Int }
data Weld { id: Text, label: Text, called_for: Text? }
data Welder { welder: Text, weld: Weld }
data Joint { welds: List<Welder> }
data Report is Json { joints: List<Joint> }
data Moved is Json { status: Text }
data Work is Json { extras_owed: Int }

const job_count = 50
const joints_per_job = 200
const qualification_count = 100

const standard = `{"name":"Plate","lapse_days":180,`
  + `"piece":{"process":"flux_cored","position":"vertical_down","min_mm":1,"max_mm":1000},`
  + `"qualifies":{"processes":["flux_cored"],"positions":["vertical_down"],`
  + `"thinnest":{"mm":1},"thickest":{"percent":10000}},`
  + `"inspection":{"reduced_percent":1,"normal_percent":1,"tightened_percent":1,`
  + `"passes_to_lower":100,"extras_after_failure":100}}`

fn list_of(item: Str, count: Size) -> Text { "[{List.filled(count, Text(item)).join(",")}]" }

fn largest_joint(label: Str, mm: Str) -> Text {
  features = "\{\"processes\":{list_of(`"flux_cored"`, 20)},"
    + "\"positions\":{list_of(`"vertical_down"`, 20)},\"thicknesses_mm\":{list_of(mm, 20)}}"
  "\{\"label\":{json.quote(label)},\"features\":{features}}"
}

// Every text and list is as long as it may be.
fn largest_job() -> Text {
  name = json.quote("n".repeat(200))
  joints = list_of(largest_joint("n".repeat(200), "1000.00"), joints_per_job)
  "\{\"title\":{name},\"customer\":{name},\"joints\":{joints}}"
}

// Starts the server, and waits until it says that it's ready.
fn start() -> exec.Child {
  program = settings.program("PROGRAM") else panic("PROGRAM isn't set")
  options = exec.Start {
    output: :pipe,
    env: [
      exec.Variable { name: "HEAD_NAME", value: "head" },
      exec.Variable { name: "HEAD_PASSWORD", value: "head password" },
    ],
    overrides: exec.any_environment(),
  }

  :started(server) = exec.start(program, options) else panic("the server didn't start")
  if Exec.stream(server, :output)?.next() is none { panic("the server didn't start") }
  server
}

fn enter(path: Url, name: Str) -> (Text, web.Client) {
  url = settings.url("URL") else panic("URL isn't set")
  var api = web.Client { site: web.site(url) }
  login = json.object().put("name", name).put("password", "{name} password").finish()
  joined = api.post_json<Joined>(path, login)
  api.auth = web.bearer_from_secret(copy joined.token, url)
  (joined.id, api)
}

// Defines a standard and passes the student's piece for it. Returns the qualification's id.
fn qualify(head: web.Client, student: Str) -> Text {
  piece = json.object()
    .put("standard", head.post_json<Made>("/standards", standard).id)
    .put("thickness_mm", 1000)
    .put("result", "passed")
    .finish()
  head.post_json<Made>("/students/{student}/test-pieces", piece).id
}

fn weld_all(student: web.Client, job: Job) -> List<Text> {
  job.joints.map(joint => {
    _ = student.post_json<json.RawJson>("/joints/{joint.id}/claim", "\{}")
    student.post_json<Made>("/joints/{joint.id}/weld", "\{}").id
  })
}

fn welds_of(head: web.Client, job: Job) -> List<Weld> {
  head.get_json<Report>("/jobs/{job.id}/report").joints.map(joint => joint.welds[0].weld)
}

fn judge(head: web.Client, weld: Str, outcome: Str) {
  verdict = json.object().put("result", outcome).put("remarks", "r".repeat(4_000)).finish()
  _ = head.post_json<Made>("/welds/{weld}/verdict", verdict)
}

// Returns the job's new status.
fn move(head: web.Client, job: Job, kind: Str) -> Text {
  note = json.object().put("note", "n".repeat(200)).finish()
  head.post_json<Moved>("/jobs/{job.id}/{kind}", note).status
}

fn correct_all(head: web.Client, job: Job) {
  label = "c".repeat(200)
  for joint in job.joints {
    body = web.Body.bytes("application/json", copy largest_joint(label, "999.99").bytes)
    _ = head.request("/joints/{joint.id}", web.Request { method: "PUT", body })
  }

  if welds_of(head, job).any(weld => weld.label != label) { panic("a joint wasn't corrected") }
}

// A failure orders the most extras that it may, and a kill loses none of that. The board is at its
// longest, since no other job has been touched yet.
fn fail_and_restart(
  edit server: exec.Child,
  head: web.Client,
  ann_id: Str,
  ann: web.Client,
  job: Job,
) {
  judge(head, weld_all(ann, job)[0], "failed")
  _ = exec.stop(server, :kill, 0s)
  server = start()

  began = Clock.monotonic()
  total = ann.get_json<Board>("/board?limit=200").total
  Console.print("a board of {total} joints took {Clock.monotonic() - began}")
  if total != (job_count - 1) * joints_per_job + 1 { panic("the board is wrong") }

  if ann.get_json<Work>("/students/{ann_id}/welds?limit=200").extras_owed != 0 {
    panic("the extras weren't all called in")
  }

  report = head.get_json<Report>("/jobs/{job.id}/report")
  if report.joints.count(joint => joint.welds.map(weld => weld.welder) == ["ann"])
      != joints_per_job {
    panic("the report is wrong")
  }
}

// One revocation calls in thousands of welds.
fn weld_and_revoke(head: web.Client, jobs: [Job]) {
  (bob_id, bob) = enter("/join", "bob")
  wrong = qualify(head, bob_id)
  for job in jobs { _ = weld_all(bob, job) }
  _ = head.request("/students/{bob_id}/qualifications/{wrong}/revocation", web.Request {
    method: "POST",
  })

  for job in jobs {
    if welds_of(head, job).any(weld => weld.called_for is none) { panic("a weld wasn't called in") }
  }
}

// One suspension calls in thousands of welds, and a return catches up with those that were away.
fn suspend_and_return(head: web.Client, jobs: [Job]) {
  (cy_id, cy) = enter("/join", "cy")
  _ = qualify(head, cy_id)
  welds = jobs.map(job => weld_all(cy, job))
  for weld in welds_of(head, jobs[0]) {
    if weld.called_for is not none { judge(head, weld.id, "passed") }
  }

  if move(head, jobs[0], "handover") != "handed_over" { panic("the job didn't leave") }
  correct_all(head, jobs[0])
  for weld in welds[1][..2] { judge(head, weld, "failed") }
  for job in jobs[2..] {
    if welds_of(head, job).any(weld => weld.called_for is none) { panic("a weld wasn't called in") }
  }

  if move(head, jobs[0], "return") != "awaiting_inspection" { panic("the job isn't waiting") }
  if welds_of(head, jobs[0])
      .any(weld => weld.called_for != "suspended" and weld.called_for != "sample") {
    panic("a weld wasn't called in as it came back")
  }
}

// Replacing every joint of a job that's away doubles it, and it still comes and goes.
fn replace_all(head: web.Client, welder: web.Client, job: Job) {
  for weld in weld_all(welder, job) { judge(head, weld, "passed") }
  _ = move(head, job, "handover")
  new = largest_joint("r".repeat(200), "999.99")
  joints = job.joints.map(joint => head.post_json<Made>("/joints/{joint.id}/replacement", new))
  if head.get_json<Job>("/jobs/{job.id}").joints != job.joints + joints {
    panic("the replacements aren't at the end of their job")
  }

  if move(head, job, "return") != "in_progress" { panic("the job isn't in progress") }
  for weld in weld_all(welder, Job { ..job, joints }) { judge(head, weld, "passed") }
  if move(head, job, "handover") != "handed_over" { panic("the job didn't leave again") }
}

// One student holds thousands of joints, and leaves.
fn claim_and_leave(head: web.Client, classmate: web.Client, jobs: [Job]) {
  (ed_id, ed) = enter("/join", "ed")
  _ = qualify(head, ed_id)
  total = classmate.get_json<Board>("/board").total
  for job in jobs {
    for joint in job.joints {
      _ = ed.post_json<json.RawJson>("/joints/{joint.id}/claim", "\{}")
    }
  }

  body = web.Body.bytes("application/json", copy `{"role":"left"}`.bytes)
  _ = head.request("/people/{ed_id}/role", web.Request { method: "PUT", body })
  if classmate.get_json<Board>("/board").total != total { panic("a claim wasn't released") }
}

fn stop_cleanly(server: exec.Child) {
  // On Windows, :term is a kill.
  stopped = exec.stop(server, :term, 10s)
  if stopped is not :exited(0) and Process.system() is not :windows {
    panic("the server didn't stop cleanly")
  }
}

// Removes that many jobs from the untouched ones, for one scenario to use.
fn next_jobs(edit untouched: List<Job>, count: Size) -> List<Job> {
  List.filled_by(count, _ => untouched.remove(0))
}

fn main() {
  var server = start()
  (_, head) = enter("/login", "head")
  (ann_id, ann) = enter("/join", "ann")
  for _ in 0..qualification_count { _ = qualify(head, ann_id) }
  var untouched = List.filled_by(job_count, _ => head.post_json<Job>("/jobs", largest_job()))

  fail_and_restart(edit server, head, ann_id, ann, next_jobs(edit untouched, 1)[0])
  weld_and_revoke(head, next_jobs(edit untouched, 10))
  suspend_and_return(head, next_jobs(edit untouched, 10))
  replace_all(head, ann, next_jobs(edit untouched, 1)[0])
  claim_and_leave(head, ann, next_jobs(edit untouched, 28))
  stop_cleanly(server)
}
