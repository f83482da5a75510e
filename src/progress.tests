import server/scenarios
import ./bodies { job_json, joint_json, plate }
import ./scene { column, created_id, log_in, Person, PostedJoint, sign_up, with_server }

with scenarios

test "a job is in progress while any joint is to do, and then waits for any inspection" {
  with_server(() => {
    (head, ann) = (log_in("head"), sign_up("ann"))
    _ = head.qualify(ann)
    reply = head.post("/jobs", job_json(["6", "6"].map(mm => joint_json(plate(mm)))))
    job = created_id(reply)
    joints = [0, 1].map(at => PostedJoint { id: reply.text_at("joints.{at}.id"), job })
    expect reply.text_at("status") == "in_progress"

    first = created_id(ann.weld(joints[0]))
    expect head.job_status(job) == "in_progress"
    expect ann.claim_joint(joints[1]).status() == 201 and head.job_status(job) == "in_progress"
    for weld in [created_id(ann.finish(joints[1])), first] {
      expect head.job_status(job) == "awaiting_inspection"
      expect head.inspect(weld, "passed").status() == 201
    }

    expect head.job_status(job) == "ready"
  })
}

// The ids on each page of the ready jobs.
fn ready_pages(head: Person) -> List<List<Text>> {
  var pages = List<List<Text>>(), from = ""
  loop {
    page = head.get("/jobs?status=ready&limit=2&from={from}")
    pages.push(column(page, "id"))
    if page.json_at("next") == "null" { return pages }
    from = page.text_at("next")
  }
}

test "the jobs of one status are listed newest first, in full pages" {
  with_server(() => {
    head = log_in("head")
    joints = List.filled_by(5, _ => head.add_joint())
    jobs = joints.map(joint => joint.job)
    for at in [0, 2, 4] { expect head.withdraw(joints[at]).status() == 204 }

    expect ready_pages(head) == [[jobs[4], jobs[2]], [jobs[0]]]
    expect head.hand_over(jobs[2]).status() == 201
    expect ready_pages(head) == [[jobs[4], jobs[0]]]
    expect column(head.get("/jobs"), "id") == jobs.reversed()
    for unknown in ["lost", "Ready", ""] {
      expect head.get("/jobs?status={unknown}").status() == 400
    }
  })
}
