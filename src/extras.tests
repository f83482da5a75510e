import tasks
import server/scenarios
import ./bodies { plate, sampled_at }
import ./scene { created_id, log_in, sign_up, with_server }

with scenarios

test "a failure calls in the newest welds under that qualification, and nobody else's" {
  with_server(() => {
    (head, ann, bob) = (log_in("head"), sign_up("ann"), sign_up("bob"))
    for student in [ann, bob] { _ = head.qualify(student, standard: sampled_at(1, 1, 1)) }
    (_, welds) = head.jobs_welded_by(ann, 4)
    _ = head.qualify(ann, "12", sampled_at(1, 1, 1))
    _ = (head.jobs_welded_by(ann, 1, plate("24")), head.jobs_welded_by(bob, 1))

    expect head.inspect(welds[2], "failed").int_at("verdict.extras_ordered") == 2
    expect head.waiting() == [welds[1], welds[3]] and ann.owed() == 0
    expect head.get("/inspections").text_at("items.0.called_for") == "extra"

    // A failed extra is the second failure, and the search goes on into her other work.
    expect head.inspect(welds[1], "failed").status() == 201
    expect ann.qualifications().text_at("items.0.status") == "suspended"
    expect head.waiting().size == 3 and head.waiting().has(welds[0]) and ann.owed() == 0
  })
}

test "extras that can't be called in yet are taken from the next welds" {
  with_server(() => {
    (head, ann) = (log_in("head"), sign_up("ann"))
    _ = head.qualify(ann)
    (sample, other_sample) = (ann.weld(head.add_joint()), ann.weld(head.add_joint()))
    expect sample.text_at("called_for") == "sample"
    expect head.inspect(created_id(sample), "failed").status() == 201

    // A weld that was already waiting isn't an extra.
    expect head.waiting() == [created_id(other_sample)] and ann.owed() == 2
    reasons = List.filled_by(3, _ => ann.weld(head.add_joint()).text_at("called_for"))
    expect reasons == ["extra", "extra", "sample"] and ann.owed() == 0
  })
}

test "rework doesn't use up an extra, whoever's weld it redoes" {
  with_server(() => {
    (head, ann, bob) = (log_in("head"), sign_up("ann"), sign_up("bob"))
    for student in [ann, bob] { _ = head.qualify(student) }
    (anns, bobs) = (head.add_joint(), head.add_joint())
    for (student, joint) in [(ann, anns), (bob, bobs)] {
      expect head.inspect(created_id(student.weld(joint)), "failed").status() == 201
      expect student.owed() == 2
    }

    for joint in [anns, bobs] {
      expect ann.weld(joint).text_at("called_for") == "rework" and ann.owed() == 2
    }

    for left in [1, 0] {
      expect ann.weld(head.add_joint()).text_at("called_for") == "extra" and ann.owed() == left
    }
  })
}

test "a new test piece doesn't cancel the extras that are owed" {
  with_server(() => {
    (head, ann) = (log_in("head"), sign_up("ann"))
    _ = head.qualify(ann)
    welds = List.filled_by(2, _ => created_id(ann.weld(head.add_joint())))
    for weld in welds { expect head.inspect(weld, "failed").status() == 201 }
    _ = head.qualify(ann)
    expect ann.weld(head.add_joint()).text_at("called_for") == "extra" and ann.owed() == 3
  })
}

test "a failure that's sent twice at once, as a weld is finished, orders its extras once" {
  with_server(() => {
    (head, ann) = (log_in("head"), sign_up("ann"))
    _ = head.qualify(ann)
    (sample, next) = (created_id(ann.weld(head.add_joint())), head.add_joint())
    expect ann.claim_joint(next).status() == 201
    statuses = simulate(only: [], () => tasks.map_index(3, i => {
      (if i == 0 { ann.finish(next) } else { head.inspect(sample, "failed") }).status()
    }))

    expect statuses.sorted() == [201, 201, 409]
    expect ann.qualifications().int_at("items.0.failures") == 1
    expect ann.owed() == if ann.welds().text_at("items.0.called_for") == "extra" { 1 } else { 2 }
  })
}

test "whatever fails, a verdict is saved with its extras or not at all, and a retry adds none" {
  with_server(() => {
    (head, ann) = (log_in("head"), sign_up("ann"))
    _ = head.qualify(ann, standard: sampled_at(1, 1, 1))
    [earlier, bad] = head.jobs_welded_by(ann, 2).1 else panic("two")
    keyed = head.with_key("verdict")
    reply = simulate(() => keyed.inspect(bad, "failed"))

    found = (ann.qualifications().int_at("items.0.failures"), head.waiting().size, ann.owed())
    expect found == (1, 1, 1) or (found == (0, 0, 0) and reply.end is not :status(201))

    expect keyed.inspect(bad, "failed").status() == 201
    expect head.waiting() == [earlier] and ann.owed() == 1
    expect ann.qualifications().int_at("items.0.failures") == 1
  })
}

test "extras pass by the welds that are away, and catch up as those return" {
  with_server(() => {
    (head, ann) = (log_in("head"), sign_up("ann"))
    _ = head.qualify(ann, standard: sampled_at(1, 1, 1))
    (jobs, welds) = head.jobs_welded_by(ann, 4)
    for job in jobs[1..3] { expect head.hand_over(job).status() == 201 }
    expect head.inspect(welds[3], "failed").status() == 201
    expect ann.reasons(welds) == ["extra", "none", "none", "none"] and ann.owed() == 1
    for job in jobs[1..3] { expect head.job_status(job) == "handed_over" }

    expect head.take_back(jobs[1]).text_at("status") == "awaiting_inspection" and ann.owed() == 0
    expect head.take_back(jobs[2]).text_at("status") == "ready"
    expect ann.reasons(welds) == ["extra", "extra", "none", "none"]
  })
}
