import tasks
import server/members
import server/rules
import server/saved_state
import server/scenarios { day, move_clock, start }
import ./main
import ./scene { cast, Cast, column, created_id, log_in, PostedJoint, with_server }
import ./state { database }

with scenarios

test "the joints of someone who has left are open, and the rest of their record stays" {
  with_server(() => {
    Cast { head, ann, bob, di } = cast()
    (welded, bobs) = (head.add_joint(), head.add_joint())
    anns = List.filled_by(3, _ => head.add_joint())
    expect ann.weld_unsampled(welded).status() == 201 and bob.claim_joint(bobs).status() == 201
    for joint in anns { expect ann.claim_joint(joint).status() == 201 }
    record = (ann.welds().body, ann.qualifications().body)

    expect di.give_role(ann, "left").status() == 403
    expect anns.all(joint => head.status_of(joint) == "claimed")
    expect head.give_role(ann, "left").status() == 204
    expect anns.all(joint => head.status_of(joint) == "open")
    expect bob.board() == anns.map(joint => joint.id)
    expect head.status_of(welded) == "welded" and head.status_of(bobs) == "claimed"

    expect head.give_role(ann, "student").status() == 204
    back = log_in("ann")
    expect back.claims().int_at("items.size") == 0 and back.statuses() == ["current"]
    expect (back.welds().body, back.qualifications().body) == record
  })
}

test "the failure of a leaver's weld still takes its extras" {
  with_server(() => {
    Cast { head, ann, .. } = cast()
    (jobs, welds) = head.jobs_welded_by(ann, 4)
    expect head.give_role(ann, "left").status() == 204
    expect head.inspect(welds[3], "failed").status() == 201

    work = head.get("/students/{ann.id}/welds")
    expect column(work, "id") == welds.reversed() and work.int_at("extras_owed") == 0
    expect List.filled_by(4, i => work.json_at("items.{i}.called_for"))
      == ["null", `"extra"`, `"extra"`, "null"]
    expect jobs.map(job => head.job_status(job))
      == ["ready", "awaiting_inspection", "awaiting_inspection", "in_progress"]
  })
}

test "a claim that races its student's leaving is refused or released" {
  with_server(() => {
    Cast { head, ann, .. } = cast()
    joint = head.add_joint()
    statuses = simulate(only: [], () => tasks.map_index(2, i => {
      (if i == 0 { head.give_role(ann, "left") } else { ann.claim_joint(joint) }).status()
    }))

    expect statuses is [204, 201 | 401] and head.status_of(joint) == "open"
  })
}

test "whatever fails, someone leaves and their claims end together" {
  with_server(() => {
    Cast { head, ann, .. } = cast()
    joint = head.add_joint()
    expect ann.claim_joint(joint).status() == 201
    reply = simulate(() => head.give_role(ann, "left"))

    found = (ann.get("/board").status(), head.status_of(joint))
    expect found == (401, "open") or (found == (200, "claimed") and reply.end is not :status(204))
  })
}

// An earlier release shut a leaver out, and kept their claims.
fn leave_as_before(id: Str) {
  with saved_state.Store = database.open() {
    database.change(rules.no_caller(), (_, tx) => {
      members.disable(edit tx, id, members.allowed_by_app(), database)
    })

    database.close()
  }
}

fn main_after_old_leaving() -> u8 {
  if Env.get("LEAVER") is some(id) {
    leave_as_before(id) catch _ { return 1 }
  }

  main.main()
}

test "saved data opens as it was, and marking someone as left again releases their claims" {
  settings = ["HEAD_NAME=head", "HEAD_PASSWORD=head password"]
  scenarios.run(main_after_old_leaving, settings: settings, () => {
    Cast { head, ann, di, .. } = cast()
    (dis, anns) = (head.add_joint(), head.add_joint())
    expect head.give_role(di, "student").status() == 204
    weld = created_id(di.weld_unsampled(dis))
    expect head.give_role(di, "instructor").status() == 204
    expect ann.claim_joint(anns).status() == 201
    start(["LEAVER={ann.id}"])

    expect column(head.get("/people"), "role") == ["head", "left", "student", "instructor"]
    expect di.reasons([weld]) == ["none"] and head.job_status(dis.job) == "ready"
    expect head.status_of(anns) == "claimed"
    expect head.give_role(ann, "left").status() == 204 and head.status_of(anns) == "open"
  })
}

type Role = student | instructor | left
type Step = take_on(Bool) | give_role(Bool, Role) | lapse | unlapse
type Steps = List<Step> where it.size <= 10

// A step's Bool picks one of two people. A claim that has lapsed comes back with the clock.
test "a joint is claimed just until its claimant leaves, whatever else happens" (steps: Steps) {
  set_time_limit(120s)
  with_server(() => {
    Cast { head, ann, di, .. } = cast()
    var people = [ann, di], has_left = [false, false], has_lapsed = false
    var claimants = List<(PostedJoint, Int?)>()
    for step in [Step.take_on(false), :take_on(true)] + steps + [Step.unlapse] {
      match step {
        :take_on(pick) => {
          (who, joint) = (if pick { 1 } else { 0 }, head.add_joint())
          is_claimed = people[who].claim_joint(joint).status() == 201
          expect is_claimed == not (has_left[who] or has_lapsed)
          if is_claimed { claimants.push((joint, who)) }
        }
        :give_role(pick, role) => {
          who = if pick { 1 } else { 0 }
          expect head.give_role(people[who], role.name).status() == 204
          if role is :left {
            for edit entry in claimants {
              if entry.1 == who { entry.1 = none }
            }
          } else if has_left[who] {
            people[who] = log_in(["ann", "di"][who])
          }

          has_left[who] = role is :left
        }
        :lapse => if not replace(edit has_lapsed, true) { move_clock(day * 10) }
        :unlapse => if replace(edit has_lapsed, false) { move_clock(day * -10) }
      }

      for (joint, claimant) in claimants {
        expect head.status_of(joint)
          == if claimant is none or has_lapsed { "open" } else { "claimed" }
      }
    }
  })
}
