import tasks
import server/scenarios { day, kill, move_clock, start }
import ./bodies { sampled_at }
import ./scene { column, created_id, log_in, refusal, sign_up, with_server }

with scenarios

test "a job goes and comes back only in turn, and its movements outlast a kill" {
  with_server(() => {
    (head, ann) = (log_in("head"), sign_up("ann"))
    _ = head.qualify(ann)
    joint = head.add_joint()
    job = joint.job
    expect head.job_status(job) == "in_progress" and refusal(head.hand_over(job)) == "409 not_ready"
    expect ann.claim_joint(joint).status() == 201 and head.job_status(job) == "in_progress"
    weld = created_id(ann.finish(joint))
    expect head.job_status(job) == "awaiting_inspection"
    expect refusal(head.hand_over(job)) == "409 not_ready"
    expect head.inspect(weld, "passed").status() == 201 and head.job_status(job) == "ready"

    expect refusal(head.take_back(job)) == "409 not_away"
    expect ann.hand_over(job).status() == 403 and head.hand_over(job, "").status() == 400
    expect head.get("/jobs/{job}").json_at("movements") == "[]"
    gone = head.hand_over(job, "Mr Hill")
    expect created_id(gone) == job and gone.text_at("status") == "handed_over"
    expect refusal(head.hand_over(job)) == "409 away" and ann.take_back(job).status() == 403

    move_clock(day * -1)
    back = head.take_back(job, "It sags")
    expect created_id(back) == job and back.text_at("status") == "ready"
    last = head.hand_over(job, "Mrs Hill")
    kill()
    start([])

    report = head.get("/jobs/{job}/report")
    expect head.job_status(job) == "handed_over" and report.json_at("is_ready") == "true"
    expect report.int_at("movements.size") == 3
    expect report.json_at("movements") == last.json_at("movements")
    expect report.text_at("movements.1.at") < report.text_at("movements.0.at")
    expected = [("handover", "Mr Hill"), ("return", "It sags"), ("handover", "Mrs Hill")]
    for i, (kind, note) in expected {
      at = "movements.{i}"
      expect report.text_at("{at}.kind") == kind and report.text_at("{at}.note") == note
      expect report.text_at("{at}.instructor") == head.id
    }
  })
}

test "a movement needs a job, and a note of up to 200 bytes" {
  with_server(() => {
    head = log_in("head")
    (job, longest) = (head.ready_job(), "é".repeat(100))
    expect head.hand_over("nothing").status() == 404 and head.take_back("nothing").status() == 404
    expect head.hand_over(job, "{longest}!").status() == 400
    expect head.hand_over(job, longest).status() == 201
    for note in ["", "{longest}!"] { expect head.take_back(job, note).status() == 400 }
    expect head.take_back(job, longest).status() == 201
  })
}

test "of two handovers at once, only one is recorded" {
  with_server(() => {
    head = log_in("head")
    job = head.ready_job()
    statuses = simulate(only: [], () => tasks.map_index(2, _ => head.hand_over(job).status()))
    expect statuses.sorted() == [201, 409]
    expect head.get("/jobs/{job}").int_at("movements.size") == 1
  })
}

test "a weld that fails on site recalls its job, and nobody redoes it until that's back" {
  is_withdrawn = each(false, true)
  with_server(() => {
    (head, ann, bob) = (log_in("head"), sign_up("ann"), sign_up("bob"))
    for student in [ann, bob] { _ = head.qualify(student, standard: sampled_at(1, 1, 1)) }
    joint = head.add_joint()
    weld = created_id(ann.weld_unsampled(joint))
    expect head.hand_over(joint.job).status() == 201
      and head.inspect(weld, "failed").status() == 201
    expect ann.qualifications().text_at("items.0.inspection_level") == "tightened"
    expect ann.qualifications().int_at("items.0.failures") == 1 and ann.owed() == 2
    expect head.job_status(joint.job) == "recalled"
    expect head.get("/jobs/{joint.job}/report").json_at("is_ready") == "false"
    expect head.status_of(joint) == "open" and bob.board() == []
    expect refusal(bob.claim_joint(joint)) == "409 not_open"
    expect refusal(sign_up("cy").claim_joint(joint)) == "403 not_qualified"

    if is_withdrawn {
      expect head.withdraw(joint).status() == 204
      expect head.job_status(joint.job) == "handed_over"
    } else {
      expect head.take_back(joint.job).text_at("status") == "in_progress"
      expect bob.board() == [joint.id] and bob.weld(joint).text_at("called_for") == "rework"
    }
  })
}

test "a revocation recalls the jobs that are away, whose welds are listed once they're back" {
  with_server(() => {
    (head, ann) = (log_in("head"), sign_up("ann"))
    wrong = head.qualify(ann, standard: sampled_at(1, 1, 1))
    (jobs, welds) = head.jobs_welded_by(ann, 3)
    for job in jobs[..2] { expect head.hand_over(job).status() == 201 }
    expect head.revoke(ann, wrong).status() == 204
    expect ann.reasons(welds) == ["revoked", "revoked", "revoked"] and head.waiting() == [welds[2]]

    recalled = head.get("/jobs?status=recalled")
    expect column(recalled, "id") == [jobs[1], jobs[0]]
    expect column(recalled, "customer") == ["Hill Farm", "Hill Farm"]
    expect refusal(head.hand_over(jobs[0])) == "409 away"
    expect head.inspect(welds[0], "passed").status() == 201
    expect head.job_status(jobs[0]) == "handed_over"
    expect head.take_back(jobs[1]).status() == 201 and head.waiting() == [welds[1], welds[2]]
  })
}

test "a job's earlier verdicts aren't counted again as it comes and goes" {
  with_server(() => {
    (head, ann) = (log_in("head"), sign_up("ann"))
    _ = head.qualify(ann)
    joint = head.add_joint()
    for outcome in ["failed", "passed"] {
      expect head.inspect(created_id(ann.weld(joint)), outcome).status() == 201
    }

    record = (ann.qualifications().body, ann.welds().body)
    expect head.hand_over(joint.job).status() == 201 and head.take_back(joint.job).status() == 201
    expect (ann.qualifications().body, ann.welds().body) == record
  })
}

test "a job that's handed over as another weld fails either leaves or gives an extra" {
  with_server(() => {
    (head, ann) = (log_in("head"), sign_up("ann"))
    _ = head.qualify(ann, standard: sampled_at(1, 1, 1))
    (jobs, welds) = head.jobs_welded_by(ann, 2)
    statuses = simulate(only: [], () => tasks.map_index(2, i => {
      (if i == 0 { head.hand_over(jobs[0]) } else { head.inspect(welds[1], "failed") }).status()
    }))

    found = (statuses, head.job_status(jobs[0]), ann.owed())
    expect found == ([201, 201], "handed_over", 2)
      or found == ([409, 201], "awaiting_inspection", 1)
  })
}

test "whatever fails, a return is saved with its extras or not at all, and a retry adds none" {
  with_server(() => {
    (head, ann) = (log_in("head"), sign_up("ann"))
    _ = head.qualify(ann, standard: sampled_at(1, 1, 1))
    (jobs, welds) = head.jobs_welded_by(ann, 2)
    expect head.hand_over(jobs[0]).status() == 201
      and head.inspect(welds[1], "failed").status() == 201
    keyed = head.with_key("return")
    reply = simulate(() => keyed.take_back(jobs[0]))

    found = (head.job_status(jobs[0]), ann.owed())
    expect found == ("awaiting_inspection", 1)
      or (found == ("handed_over", 2) and reply.end is not :status(201))

    expect keyed.take_back(jobs[0]).int_at("movements.size") == 2
    expect head.waiting() == [welds[0]] and ann.owed() == 1
  })
}
