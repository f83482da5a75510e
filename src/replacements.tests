import server/scenarios { kill, start }
import ./scene { cast, Cast, column, created_id, plate, PostedJoint, refusal, with_server }

with scenarios

test "a passed joint that turns out to be beyond its welder is replaced, and its job is held" {
  with_server(() => {
    Cast { head, ann, bob, .. } = cast()
    [hinge, latch] = head.add_joints(["Hinge", "Latch"]) else panic("two")
    weld = created_id(ann.weld_unsampled(hinge))
    expect ann.weld_unsampled(latch).status() == 201
    expect head.inspect(weld, "passed").status() == 201 and head.job_status(hinge.job) == "ready"
    expect refusal(head.correct(hinge, plate("30"))) == "409 welder_not_qualified"

    before = head.report(hinge)
    reply = head.replace_joint(hinge, plate("30"), "Hinge plate")
    new = PostedJoint { ..hinge, id: created_id(reply) }
    expect new.id != hinge.id and reply.text_at("status") == "open"

    job = head.get("/jobs/{hinge.job}")
    expect job.int_at("joints.size") == 3 and job.json_at("joints.2") == reply.body.trim()
    for i, (label, status, mm) in [
      ("Hinge", "withdrawn", "6.00"),
      ("Latch", "welded", "6.00"),
      ("Hinge plate", "open", "30.00"),
    ] {
      expect job.text_at("joints.{i}.label") == label and job.text_at("joints.{i}.status") == status
      expect job.json_at("joints.{i}.features") == plate(mm)
    }

    expect head.job_status(hinge.job) == "in_progress"
    expect refusal(head.hand_over(hinge.job)) == "409 not_ready"
    after = head.report(hinge)
    expect after.text_at("joints.0.welds.0.weld.verdict.result") == "passed"
    for kept in ["joints.0.welds", "joints.1"] {
      expect after.json_at(kept) == before.json_at(kept)
    }

    expect column(ann.qualifications(), "failures") == ["0"]
    expect ann.owed() == 0 and ann.board().is_empty()

    kill()
    start([])
    expect bob.board() == [new.id]
    redone = bob.weld_unsampled(new)
    expect redone.text_at("called_for") == "rework"
    expect head.job_status(hinge.job) == "awaiting_inspection"
    expect head.inspect(created_id(redone), "passed").status() == 201
    expect head.job_status(hinge.job) == "ready"
  })
}
