import tasks
import server/scenarios { day, move_clock, wait }
import ./bodies { plate, sampled_at }
import ./scene { Cast, cast, created_id, log_in, refusal, sign_up, with_server }

with scenarios

test "about the set share of welds is sampled, and those wait for an instructor" {
  with_server(() => {
    (head, ann) = (log_in("head"), sign_up("ann"))
    _ = head.qualify(ann, standard: sampled_at(1, 30, 100))
    var sampled = List<Text>()
    for _ in 0..100 {
      weld = ann.weld(head.add_joint())
      if weld.json_at("called_for") == `"sample"` { sampled.push(weld.text_at("id")) }
    }

    // A fair draw misses these bounds about once in a million runs.
    expect 10 <= sampled.size <= 54
    expect head.waiting() == sampled
  })
}

test "a standard can't sample less after a failure, or sample nothing" {
  with_server(() => {
    head = log_in("head")
    for standard in [sampled_at(10, 50, 49), sampled_at(51, 50, 100), sampled_at(0, 50, 100)] {
      expect head.define(standard).status() == 400
    }
  })
}

test "results raise and lower the share that's sampled" {
  with_server(() => {
    (head, ann) = (log_in("head"), sign_up("ann"))
    _ = head.qualify(ann, standard: sampled_at(5, 20, 100))
    percents = ["passed", "passed", "failed", "passed", "passed"].map(outcome => {
      expect head.inspect(created_id(ann.weld(head.add_joint())), outcome).status() == 201
      ann.qualifications().int_at("items.0.sample_percent")
    })

    expect percents == [20, 5, 100, 100, 20]
  })
}

test "only welds made since a failure ease the sampling, whatever the clock says" {
  step = each(0s, day, day * -1)
  with_server(() => {
    (head, ann) = (log_in("head"), sign_up("ann"))
    _ = head.qualify(ann, standard: sampled_at(1, 1, 1))
    (_, older) = head.jobs_welded_by(ann, 4)
    move_clock(step)
    expect head.inspect(older[3], "failed").status() == 201
    expect head.waiting() == [older[1], older[2]]
    move_clock(step)
    newer = List.filled_by(2, _ => created_id(ann.weld(head.add_joint())))

    // Her oldest weld passes in the middle of the run, and doesn't add to it or break it.
    levels = [older[1], older[2], newer[0], older[0], newer[1]].map(weld => {
      expect head.inspect(weld, "passed").text_at("verdict.result") == "passed"
      ann.qualifications().text_at("items.0.inspection_level")
    })

    expect levels == ["tightened", "tightened", "tightened", "tightened", "normal"]
  })
}

test "a failed joint goes back on the board, and its new weld is always inspected" {
  with_server(() => {
    (head, ann, bob) = (log_in("head"), sign_up("ann"), sign_up("bob"))
    _ = (head.qualify(ann), head.qualify(bob, standard: sampled_at(1, 1, 1)))
    joint = head.add_joint()
    weld = created_id(ann.weld(joint))
    expect head.post("/welds/{weld}/verdict", `{"result":"failed","remarks":"Undercut"}`).status()
      == 201
    expect ann.welds().text_at("items.0.verdict.remarks") == "Undercut"
    expect head.waiting() == [] and bob.board() == [joint.id]
    expect bob.weld(joint).text_at("called_for") == "rework"
  })
}

test "a second failure suspends that qualification, ends its claims, and leaves the others" {
  with_server(() => {
    (head, ann) = (log_in("head"), sign_up("ann"))
    _ = head.qualify(ann, "10")
    welds = List.filled_by(3, _ => created_id(ann.weld(head.add_joint(plate("15")))))
    unfinished = head.add_joint(plate("15"))
    expect ann.claim_joint(unfinished).status() == 201
    _ = head.qualify(ann, "3")

    expect head.inspect(welds[0], "failed").status() == 201
    expect head.inspect(welds[1], "passed").status() == 201
    expect ann.qualifications().text_at("items.0.status") == "current"
    expect head.inspect(welds[2], "failed").status() == 201
    expect ann.qualifications().text_at("items.0.status") == "suspended"

    expect head.status_of(unfinished) == "open" and ann.board() == []
    expect refusal(ann.finish(unfinished)) == "409 claim_ended"
    expect refusal(ann.claim_joint(unfinished)) == "403 not_qualified"
    expect ann.weld(head.add_joint(plate("5"))).status() == 201

    // Only a new test piece gets her back to thick plate.
    _ = head.qualify(ann, "10")
    expect ann.weld(unfinished).status() == 201
  })
}

test "a verdict is an instructor's, and is final" {
  with_server(() => {
    (head, ann) = (log_in("head"), sign_up("ann"))
    _ = head.qualify(ann)
    weld = created_id(ann.weld(head.add_joint()))
    expect ann.inspect(weld, "passed").status() == 403
    expect head.inspect("nothing", "passed").status() == 404
    expect head.inspect(weld, each("passed", "failed")).status() == 201
    expect refusal(head.inspect(weld, each("passed", "failed"))) == "409 already_inspected"
  })
}

test "a verdict's remarks have up to 4,000 bytes, and one with more changes nothing" {
  with_server(() => {
    Cast { head, ann, .. } = cast()
    (joint, longest) = (head.add_joint(), "é".repeat(2_000))
    weld = created_id(ann.weld_unsampled(joint))
    expect head.inspect(weld, "failed", "{longest}!").status() == 400
    expect head.job_status(joint.job) == "ready" and ann.owed() == 0

    reply = head.inspect(weld, "failed", longest)
    expect reply.status() == 201 and reply.text_at("verdict.remarks") == longest
    expect ann.owed() == 2
  })
}

test "an instructor's weld is always called in, for a colleague to judge" {
  with_server(() => {
    Cast { head, ann, di, .. } = cast()
    joint = head.add_joint(plate("60", `"tig"`))
    expect di.correct(joint, plate("6")).status() == 200
    weld = created_id(di.weld_unsampled(joint))
    expect di.reasons([weld]) == ["instructor"] and head.waiting() == [weld]
    expect refusal(di.hand_over(joint.job)) == "409 not_ready"
    expect refusal(di.inspect(weld, "passed")) == "403 own_work"

    expect head.inspect(weld, "failed").status() == 201 and di.owed() == 2
    next = List.filled_by(3, _ => created_id(di.weld_unsampled(head.add_joint())))
    expect di.reasons(next) == ["extra", "extra", "instructor"]
    expect di.weld_unsampled(joint).text_at("called_for") == "rework"

    anns = head.add_joint()
    expect ann.claim_joint(anns).status() == 201
    expect head.give_role(ann, "instructor").status() == 204
    expect ann.finish_unsampled(anns).text_at("called_for") == "instructor"
  })
}

test "a head's weld is called in too, and an instructor's that's sampled is a sample" {
  with_server(() => {
    Cast { head, di, .. } = cast()
    _ = di.qualify(head, "10", sampled_at(20, 20, 50))
    joint = head.add_joint()
    weld = created_id(head.weld_unsampled(joint))
    expect head.reasons([weld]) == ["instructor"]
    expect refusal(head.hand_over(joint.job)) == "409 not_ready"
    expect di.inspect(weld, "passed").status() == 201 and head.hand_over(joint.job).status() == 201

    expect di.weld_sampled(head.add_joint()).text_at("called_for") == "sample"
  })
}

test "a weld goes by its welder's role as it's finished" {
  with_server(() => {
    Cast { head, di, .. } = cast()
    (earlier, joint) = (created_id(di.weld_unsampled(head.add_joint())), head.add_joint())
    expect di.claim_joint(joint).status() == 201 and head.give_role(di, "student").status() == 204
    later = created_id(di.finish_unsampled(joint))
    expect head.give_role(di, "instructor").status() == 204
    expect di.reasons([earlier, later]) == ["instructor", "none"]
  })
}

test "a weld is called in if its welder was made an instructor while the request was arriving" {
  with_server(() => {
    Cast { head, ann, .. } = cast()
    joint = head.add_joint()
    expect ann.claim_joint(joint).status() == 201
    Random.below.answer_next(99)
    replies = tasks.map_index(2, i => {
      if i == 0 {
        return ann.client.with_slow_body(10s).post("/joints/{joint.id}/weld", "\{}")
      }

      wait(1s)
      head.give_role(ann, "instructor")
    })

    expect replies[1].status() == 204 and replies[0].text_at("called_for") == "instructor"
  })
}
