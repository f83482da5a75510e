import server/scenarios { day, move_clock }
import ./scene { PostedJoint, cast, Cast, column, log_in, with_server }

with scenarios

test "the joints of someone who has left are open, and the rest of their record stays" {
  with_server(() => {
    Cast { head, ann, bob, di } = cast()
    (welded, bobs) = (head.add_joint(), head.add_joint())
    anns = List.filled_by(3, _ => head.add_joint())
    expect ann.weld_unsampled(welded).status() == 201 and bob.claim_joint(bobs).status() == 201
    for joint in anns { expect ann.claim_joint(joint).status() == 201 }
    record = (ann.welds().body, ann.qualifications().body)

    expect di.give_role(ann, "left").status() == 403
    expect anns.all(joint => head.status_of(joint) == "claimed")
    expect head.give_role(ann, "left").status() == 204
    expect anns.all(joint => head.status_of(joint) == "open")
    expect bob.board() == anns.map(joint => joint.id)
    expect head.status_of(welded) == "welded" and head.status_of(bobs) == "claimed"

    expect head.give_role(ann, "student").status() == 204
    back = log_in("ann")
    expect back.claims().int_at("items.size") == 0 and back.statuses() == ["current"]
    expect (back.welds().body, back.qualifications().body) == record
  })
}

type Role = student | instructor | left
type Step = take_on(Bool) | give_role(Bool, Role) | lapse | unlapse
type Steps = List<Step> where it.size <= 10

// A step's Bool picks one of two people. A claim that has lapsed comes back with the clock.
test "a joint is held just until its claimant leaves, whatever else happens" (steps: Steps) {
  set_time_limit(120s)
  with_server(() => {
    Cast { head, ann, di, .. } = cast()
    var people = [ann, di], has_left = [false, false], has_lapsed = false
    var holders = List<(PostedJoint, Int?)>()
    for step in [Step.take_on(false), :take_on(true)] + steps + [Step.unlapse] {
      match step {
        :take_on(pick) => {
          (who, joint) = (if pick { 1 } else { 0 }, head.add_joint())
          is_claimed = people[who].claim_joint(joint).status() == 201
          expect is_claimed == not (has_left[who] or has_lapsed)
          if is_claimed { holders.push((joint, who)) }
        }
        :give_role(pick, role) => {
          who = if pick { 1 } else { 0 }
          expect head.give_role(people[who], role.name).status() == 204
          if role is :left {
            for edit held in holders {
              if held.1 == who { held.1 = none }
            }
          } else if has_left[who] {
            people[who] = log_in(["ann", "di"][who])
          }

          has_left[who] = role is :left
        }
        :lapse => if not replace(edit has_lapsed, true) { move_clock(day * 10) }
        :unlapse => if replace(edit has_lapsed, false) { move_clock(day * -10) }
      }

      for (joint, holder) in holders {
        expect head.status_of(joint)
          == if holder is none or has_lapsed { "open" } else { "claimed" }
      }
    }
  })
}
