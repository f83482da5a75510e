import server/scenarios { kill, start }
import ./bodies { job_json, joint_json, plate }
import ./scene { cast, Cast, column, created_id, log_in, with_server }

with scenarios

test "a job is taken in with its joints in order, and outlasts a kill" {
  with_server(() => {
    head = log_in("head")
    _ = head.add_joint()
    id = created_id(head.post("/jobs", job_json([
      joint_json(plate("6")),
      joint_json(plate("8,10")),
    ])))
    kill()
    start([])

    job = head.get("/jobs/{id}")
    expect job.int_at("joints.size") == 2 and job.text_at("joints.0.status") == "open"
    expect job.json_at("joints.1.features.thicknesses_mm") == "[8.00,10.00]"
    expect head.get("/jobs").int_at("items.size") == 2
    expect head.get("/jobs").text_at("items.0.id") == id
    expect head.get("/jobs/nothing").status() == 404
  })
}

test "a page of the jobs list or the board has 50 items, unless it asks for 1 to 200" {
  with_server(() => {
    Cast { head, ann, .. } = cast()
    jobs = List.filled_by(51, _ => head.add_joint().job)
    first = head.get("/jobs")
    expect column(first, "id") == jobs[1..].reversed()
    last = head.get("/jobs?from={first.text_at("next")}")
    expect column(last, "id") == [jobs[0]] and last.json_at("next") == "null"
    expect ann.board().size == 50 and ann.get("/board").int_at("total") == 51

    for (limit, status) in [(0, 400), (1, 200), (200, 200), (201, 400)] {
      expect head.get("/jobs?limit={limit}").status() == status
      expect ann.get("/board?limit={limit}").status() == status
    }
  })
}

// Any qualification would cover a joint that named no process, position or thickness.
test "a job needs joints, and a joint needs each kind of feature" {
  with_server(() => {
    head = log_in("head")
    expect head.post("/jobs", job_json([])).status() == 400
    for list in [`["mag"]`, `["flat"]`, "[6]"] {
      joint = joint_json(plate("6").replace(list, "[]"))
      expect head.post("/jobs", job_json([joint])).status() == 400
    }
  })
}
