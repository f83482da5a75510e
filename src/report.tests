import server/scenarios { day, power_loss, start, wait }
import ./bodies { job_json, joint_json, plate }
import ./scene { created_id, log_in, PostedJoint, sign_up, with_server }

with scenarios

test "the report names each welder and what qualified them, even after that has lapsed" {
  with_server(() => {
    (head, ann, bob) = (log_in("head"), sign_up("ann"), sign_up("bob"))
    (anns, bobs) = (head.qualify(ann, "10"), head.qualify(bob, "4"))
    first_lapse = ann.qualifications().text_at("items.0.lapses_at")
    joint = head.add_joint()
    wait(day)
    expect head.inspect(created_id(ann.weld(joint)), "failed").status() == 201
    expect head.inspect(created_id(bob.weld(joint)), "passed").status() == 201
    wait(day * 11)
    power_loss()
    start([])

    report = head.get("/jobs/{joint.job}/report")
    expect report.int_at("joints.0.welds.size") == 2
    expected = [("ann", anns, "20.00", "failed"), ("bob", bobs, "8.00", "passed")]
    for i, (name, qualification, max_mm, outcome) in expected {
      at = "joints.0.welds.{i}"
      expect report.text_at("{at}.welder") == name
        and report.text_at("{at}.standard") == "MAG plate"
      expect report.text_at("{at}.weld.verdict.result") == outcome
      expect report.text_at("{at}.test_piece.id") == qualification
      expect report.json_at("{at}.test_piece.qualification.range.max_mm") == max_mm
      expect report.text_at("{at}.test_piece.qualification.status") == "lapsed"
    }

    expect report.text_at("joints.0.welds.0.weld.qualified_until") == first_lapse
    expect ann.get("/jobs/{joint.job}/report").status() == 403
  })
}

test "a job is ready once nothing is left to weld or to inspect" {
  with_server(() => {
    (head, ann) = (log_in("head"), sign_up("ann"))
    _ = head.qualify(ann)
    job = head.post("/jobs", job_json(["6", "60"].map(mm => joint_json(plate(mm)))))
    path = "/jobs/{created_id(job)}/report"
    joints =
      [0, 1].map(at => PostedJoint { id: job.text_at("joints.{at}.id"), job: created_id(job) })
    expect head.withdraw(joints[1]).status() == 204

    for outcome in ["failed", "passed"] {
      expect head.get(path).json_at("is_ready") == "false"
      weld = created_id(ann.weld(joints[0]))
      expect head.get(path).json_at("is_ready") == "false"
      expect head.inspect(weld, outcome).status() == 201
    }

    expect head.get(path).json_at("is_ready") == "true"
  })
}
