import server/scenarios
import ./bodies { plate, sampled_at, StandardBody }
import ./scene { log_in, refusal, sign_up, with_server }

with scenarios

test "a suspension takes its extras, and then calls in the rest of that qualification's welds" {
  with_server(() => {
    (head, ann) = (log_in("head"), sign_up("ann"))
    _ = head.qualify(ann, standard: sampled_at(1, 1, 1))
    (_, welds) = head.jobs_welded_by(ann, 7)
    _ = head.qualify(ann, "12", sampled_at(1, 1, 1))
    other = head.jobs_welded_by(ann, 1, plate("24")).0[0]

    expect head.inspect(welds[6], "failed").status() == 201
    expect head.waiting() == welds[4..6]
    expect head.inspect(welds[5], "failed").status() == 201
    expect ann.reasons(welds[..5]) == ["suspended", "suspended", "extra", "extra", "extra"]
    expect head.waiting() == welds[..5] and ann.owed() == 0
    expect head.job_status(other) == "ready"

    // The failure of a `suspended` weld orders extras too, and only one weld is left to take.
    expect head.inspect(welds[0], "failed").status() == 201
    expect head.job_status(other) == "awaiting_inspection" and ann.owed() == 1
    expect ann.qualifications().int_at("items.0.failures") == 3
  })
}

test "a suspension leaves a job that's away alone, until it returns" {
  with_server(() => {
    (head, ann) = (log_in("head"), sign_up("ann"))
    tig_and_mig = StandardBody { ..sampled_at(1, 1, 1), process: "tig", processes: ["tig", "mig"] }
    _ = head.qualify(ann, standard: tig_and_mig)
    tig = head.jobs_welded_by(ann, 1, plate("6", `"tig"`)).0[0]
    _ = head.qualify(ann, standard: sampled_at(1, 1, 1))
    (jobs, welds) = head.jobs_welded_by(ann, 8)
    expect head.hand_over(jobs[0]).status() == 201

    expect head.inspect(welds[7], "failed").status() == 201 and head.waiting() == welds[5..7]
    expect head.inspect(welds[6], "failed").status() == 201
    expect ann.statuses() == ["current", "suspended"] and ann.owed() == 0
    expect ann.reasons(welds[..5]) == ["none", "suspended", "suspended", "extra", "extra"]
    expect head.job_status(tig) == "ready" and head.job_status(jobs[0]) == "handed_over"

    expect head.take_back(jobs[0]).status() == 201 and ann.reasons(welds[..1]) == ["suspended"]
    expect refusal(head.hand_over(jobs[0])) == "409 not_ready"
  })
}
