import server/scenarios
import ./scene { cast, Cast, column, log_in, with_server }

with scenarios

test "the joints of someone who has left are open, and the rest of their record stays" {
  with_server(() => {
    Cast { head, ann, bob, di } = cast()
    (welded, bobs) = (head.add_joint(), head.add_joint())
    anns = List.filled_by(3, _ => head.add_joint())
    expect ann.weld_unsampled(welded).status() == 201 and bob.claim_joint(bobs).status() == 201
    for joint in anns { expect ann.claim_joint(joint).status() == 201 }
    record = (ann.welds().body, ann.qualifications().body)

    expect di.give_role(ann, "left").status() == 403
    expect anns.all(joint => head.status_of(joint) == "claimed")
    expect head.give_role(ann, "left").status() == 204
    expect anns.all(joint => head.status_of(joint) == "open")
    expect bob.board() == anns.map(joint => joint.id)
    expect head.status_of(welded) == "welded" and head.status_of(bobs) == "claimed"

    expect head.give_role(ann, "student").status() == 204
    back = log_in("ann")
    expect back.claims().int_at("items.size") == 0 and back.statuses() == ["current"]
    expect (back.welds().body, back.qualifications().body) == record
  })
}
