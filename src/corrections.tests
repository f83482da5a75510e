import tasks
import server/scenarios { day, kill, move_clock, start, wait }
import ./bodies { plate, standard_for, StandardBody }
import ./scene {
  Cast, cast, column, created_id, log_in, Person, PostedJoint, refusal, sign_up, with_server,
}

with scenarios

const tig = `"tig"`

// Cy is qualified for flat TIG from 1 to 4 mm, which none of the cast is.
fn tig_welder(head: Person) -> Person {
  cy = sign_up("cy")
  thin_tig = StandardBody { ..standard_for("tig", "flat"), min_mm: 1, thinnest: `{"mm":1}` }
  _ = head.qualify(cy, "2", thin_tig)
  cy
}

test "a corrected joint keeps its place, goes to those who are cleared for it, and outlasts a kill" {
  with_server(() => {
    Cast { head, ann, .. } = cast()
    cy = tig_welder(head)
    [hinge, latch, foot] = head.add_joints(["Top hinge", "Latch", "Foot"]) else panic("three")
    before = head.get("/jobs/{latch.job}")
    reply = head.correct(latch, plate("2", tig), "Latch plate")
    expect reply.status() == 200 and reply.text_at("id") == latch.id
    expect reply.text_at("status") == "open" and reply.json_at("features") == plate("2.00", tig)
    if each(false, true) {
      kill()
      start([])
    }

    job = head.get("/jobs/{latch.job}")
    expect List.filled_by(3, i => job.text_at("joints.{i}.label"))
      == ["Top hinge", "Latch plate", "Foot"]
    expect job.int_at("joints.size") == 3 and job.json_at("joints.1") == reply.body.trim()
    for other in ["joints.0", "joints.2"] { expect job.json_at(other) == before.json_at(other) }
    expect ann.board() == [hinge.id, foot.id]
    expect refusal(ann.claim_joint(latch)) == "403 not_qualified"
    expect cy.board() == [latch.id] and column(cy.get("/board"), "label") == ["Latch plate"]
    expect column(head.get("/joints/{latch.id}/cleared"), "student") == [cy.id]
  })
}

test "a joint comes onto a board once it's corrected to within range" {
  with_server(() => {
    Cast { head, ann, .. } = cast()
    cy = tig_welder(head)
    joint = head.add_joint(plate("60"))
    expect ann.board().is_empty() and cy.board().is_empty()
    expect head.correct(joint, plate("20.01")).status() == 200
    expect ann.board().is_empty() and cy.board().is_empty()
    expect head.correct(joint, plate("20")).status() == 200 and ann.board() == [joint.id]

    weld = created_id(ann.weld_sampled(joint))
    expect head.report(joint).json_at("joints.0.joint.features") == plate("20.00")
    expect head.report(joint).text_at("joints.0.welds.0.weld.id") == weld
  })
}

test "a claim carries on through a correction" {
  with_server(() => {
    Cast { head, ann, .. } = cast()
    joint = head.add_joint()
    made = ann.claim_joint(joint)
    wait(1h)
    reply = head.correct(joint, plate("6,8"))
    expect reply.status() == 200 and reply.text_at("status") == "claimed"

    expect ann.claims().json_at("items.0.features") == plate("6.00,8.00")
    for field in ["qualification", "claimed_at"] {
      expect column(ann.claims(), field) == [made.text_at(field)]
    }

    expect ann.finish(joint).status() == 201
  })
}

test "a welded joint's label is corrected while it waits, and after it has gone home" {
  with_server(() => {
    Cast { head, ann, .. } = cast()
    joint = head.add_joints(["Top hnige"])[0]
    weld = created_id(ann.weld_sampled(joint))
    reply = head.correct(joint, plate("6"), "Top hinge")
    expect reply.status() == 200 and reply.text_at("status") == "welded"
    for list in [head.get("/inspections"), ann.welds()] {
      expect column(list, "label") == ["Top hinge"] and column(list, "called_for") == ["sample"]
    }

    for path in ["joints.0.joint.label", "joints.0.welds.0.weld.label"] {
      expect head.report(joint).text_at(path) == "Top hinge"
    }

    expect head.inspect(weld, "passed").status() == 201
    expect head.hand_over(joint.job).status() == 201
    expect head.correct(joint, plate("6"), "Upper hinge").status() == 200
    expect head.report(joint).text_at("joints.0.joint.label") == "Upper hinge"
    expect head.job_status(joint.job) == "handed_over"
    expect head.report(joint).int_at("movements.size") == 1
  })
}

test "a correction needs an instructor, a valid body and a joint that's still wanted" {
  with_server(() => {
    Cast { head, ann, .. } = cast()
    joint = head.add_joint()
    expect ann.correct(joint, plate("8"), "Latch").status() == 403
    for bad in [
      head.correct(joint, plate("8"), ""),
      head.correct(joint, plate("8"), "n".repeat(201)),
      head.put("/joints/{joint.id}", "\{}"),
      head.put("/joints/{joint.id}", `{"features":{"thicknesses_mm":[8]}}`),
      head.correct(joint, plate("0")),
      head.correct(joint, plate("8", `"laser"`)),
    ] {
      expect bad.status() == 400
    }

    expect head.correct(PostedJoint { ..joint, id: "nothing" }, plate("8")).status() == 404
    expect head.withdraw(joint).status() == 204
    expect refusal(head.correct(joint, plate("8"), "Latch")) == "409 withdrawn"
    expect refusal(head.correct(joint, plate("6"))) == "409 withdrawn"
    expect refusal(head.put("/joints/{joint.id}", `{"label":"Latch"}`)) == "409 withdrawn"
    expect head.report(joint).text_at("joints.0.joint.label") == "Hinge"
    expect head.report(joint).json_at("joints.0.joint.features") == plate("6.00")
  })
}

// A joint is saved just as it was before there were corrections.
test "a saved joint is corrected, and the same correction again changes nothing" {
  with_server(() => {
    Cast { head, ann, .. } = cast()
    joint = head.add_joint()
    kill()
    start([])

    (first, second) = (head.correct(joint, plate("8")), head.correct(joint, plate("8")))
    expect first.status() == 200 and second.status() == 200 and first.body == second.body
    expect ann.board() == [joint.id]
    expect ann.get("/board").json_at("items.0.features") == plate("8.00")
  })
}

// Each of these is outside Ann's range in one way.
fn beyond_ann() -> List<Text> {
  [plate("20.01"), plate("2.99,6"), plate("6", `"mag","tig"`), plate("6", positions: `"overhead"`)]
}

test "a claimed joint isn't corrected beyond its claim's range until it's released" {
  with_server(() => {
    Cast { head, ann, .. } = cast()
    joint = head.add_joint()
    expect ann.claim_joint(joint).status() == 201
    _ = head.qualify(ann, "12")  // This covers 20.01 mm, but the claim isn't under it.
    before = (head.report(joint).body, ann.claims().body)
    for features in beyond_ann() {
      expect refusal(head.correct(joint, features, "Latch")) == "409 claimant_not_qualified"
    }

    expect (head.report(joint).body, ann.claims().body) == before
    expect head.release(joint).status() == 204
    expect head.correct(joint, plate("20.01")).status() == 200 and ann.weld(joint).status() == 201
  })
}

test "a joint isn't corrected beyond its weld's range, whatever became of the weld" {
  with_server(() => {
    Cast { head, ann, .. } = cast()
    joint = head.add_joint()
    weld = created_id(ann.weld_sampled(joint))
    if each<Str?>(none, "passed", "failed") is some(outcome) {
      expect head.inspect(weld, outcome).status() == 201
    }

    before = head.report(joint).body
    for features in beyond_ann() {
      expect refusal(head.correct(joint, features, "Latch")) == "409 welder_not_qualified"
    }

    expect head.report(joint).body == before
    expect head.correct(joint, plate("3,20")).status() == 200
  })
}

test "a redone joint stays within the ranges of both its welders, even once those have ended" {
  with_server(() => {
    (head, ann, bob) = (log_in("head"), sign_up("ann"), sign_up("bob"))
    (narrow, wide) = each((ann, bob), (bob, ann))
    _ = (head.qualify(narrow, "4"), head.qualify(wide, "10"))
    joint = head.add_joint()
    expect head.inspect(created_id(ann.weld(joint)), "failed").status() == 201
    expect bob.weld(joint).status() == 201
    wait(day * 10)

    expect ann.statuses() == ["lapsed"] and bob.statuses() == ["lapsed"]
    expect refusal(head.correct(joint, plate("8.01"))) == "409 welder_not_qualified"
    expect head.correct(joint, plate("8")).text_at("status") == "welded"
  })
}

test "a lapsed claim holds up no correction, and comes back with the clock only if it's in range" {
  with_server(() => {
    Cast { head, ann, .. } = cast()
    joint = head.add_joint()
    expect ann.claim_joint(joint).status() == 201
    move_clock(day * 10)
    (mm, status, claim_count, finished) = each(("20", "claimed", 1, 201), ("21", "open", 0, 409))
    expect head.correct(joint, plate(mm)).text_at("status") == "open"

    move_clock(day * -1)
    expect head.status_of(joint) == status and ann.claims().int_at("items.size") == claim_count
    expect ann.finish(joint).status() == finished
  })
}

test "of a claim and a correction beyond its range that race, just one is accepted" {
  with_server(() => {
    Cast { head, ann, .. } = cast()
    joint = head.add_joint()
    statuses = simulate(only: [], () => tasks.map_index(2, i => {
      (if i == 0 { head.correct(joint, plate("21")) } else { ann.claim_joint(joint) }).status()
    }))

    found = (statuses, head.status_of(joint), head.report(joint).json_at("joints.0.joint.features"))
    expect found == ([200, 403], "open", plate("21.00"))
      or found == ([409, 201], "claimed", plate("6.00"))
  })
}

test "a weld and a correction within its range that race are both kept" {
  with_server(() => {
    Cast { head, ann, .. } = cast()
    joint = head.add_joint()
    expect ann.claim_joint(joint).status() == 201
    statuses = simulate(only: [], () => tasks.map_index(2, i => {
      (if i == 0 { head.correct(joint, plate("8")) } else { ann.finish(joint) }).status()
    }))

    expect statuses == [200, 201] and head.status_of(joint) == "welded"
    expect head.report(joint).json_at("joints.0.joint.features") == plate("8.00")
  })
}

test "a correction of the label and one of the features that race are both kept" {
  with_server(() => {
    Cast { head, di, .. } = cast()
    joint = head.add_joint()
    edits = [(head, Text(`{"label":"Latch"}`)), (di, "\{\"features\":{plate("30")}}")]
    statuses = simulate(only: [], () => tasks.map_index(2, i => {
      edits[i].0.put("/joints/{joint.id}", edits[i].1).status()
    }))

    expect statuses == [200, 200] and head.report(joint).text_at("joints.0.joint.label") == "Latch"
    expect head.report(joint).json_at("joints.0.joint.features") == plate("30.00")
  })
}

test "whatever fails, a correction is saved whole or not at all" {
  with_server(() => {
    head = cast().head
    joint = head.add_joint()
    reply = simulate(() => head.correct(joint, plate("8"), "Latch"))

    job = head.get("/jobs/{joint.job}")
    found = (job.text_at("joints.0.label"), job.json_at("joints.0.features"))
    expect found == ("Latch", plate("8.00"))
      or (found == ("Hinge", plate("6.00")) and reply.end is not :status(200))
  })
}

test "mending a label leaves a colleague's correction of the features" {
  with_server(() => {
    Cast { head, ann, bob, di } = cast()
    joint = head.add_joints(["Top hnige"])[0]
    path = "/joints/{joint.id}"
    thicker = head.put(path, "\{\"features\":{plate("30")}}")
    expect thicker.status() == 200 and thicker.text_at("label") == "Top hnige"
    mended = di.put(path, `{"label":"Top hinge"}`)
    expect mended.status() == 200 and mended.text_at("label") == "Top hinge"
    expect mended.json_at("features") == plate("30.00")
    expect refusal(ann.claim_joint(joint)) == "403 not_qualified"

    for body in ["\{}", `{"label":null,"features":null}`, `{"label":""}`] {
      expect head.put(path, body).status() == 400
      expect head.report(joint).json_at("joints.0.joint") == mended.body.trim()
    }

    expect bob.weld(joint).status() == 201
    expect refusal(head.put(path, "\{\"features\":{plate("41")}}")) == "409 welder_not_qualified"
    last = head.put(path, `{"label":"Upper hinge","features":null}`)
    expect last.status() == 200 and last.text_at("label") == "Upper hinge"
    expect last.text_at("status") == "welded" and last.json_at("features") == plate("30.00")
  })
}

type Sent = left_out | null | value
data Edit { by_head: Bool, label: Sent, features: Sent }
type Edits = List<Edit> where it.size <= 6

// The field as a member of a JSON object, if it's there at all.
fn Sent.members(self, name: Str, value: Str) -> List<Text> {
  match self {
    :left_out => []
    :null => ["\"{name}\":null"]
    :value => ["\"{name}\":{value}"]
  }
}

test "a joint's label and features are each the last that anyone sent" (edits: Edits) {
  set_time_limit(120s)
  with_server(() => {
    Cast { head, ann, di, .. } = cast()
    joint = head.add_joint()
    status = each("open", "claimed", "welded")
    if status != "open" { expect ann.claim_joint(joint).status() == 201 }
    if status == "welded" { expect ann.finish(joint).status() == 201 }

    var label = `"Hinge"`, features = plate("6.00")
    for at, one in edits {
      (new_label, new_features) = ("\"Latch {at}\"", plate("{7 + at}.00"))
      sent = one.label.members("label", new_label) + one.features.members("features", new_features)
      reply = (if one.by_head { head } else { di }).put("/joints/{joint.id}", "\{{sent.join(",")}}")
      expect reply.status() == if one.label is :value or one.features is :value { 200 } else { 400 }
      if one.label is :value { label = new_label }
      if one.features is :value { features = new_features }

      job = head.get("/jobs/{joint.job}")
      expect job.json_at("joints.0.label") == label and job.json_at("joints.0.features") == features
      expect job.text_at("joints.0.status") == status
    }
  })
}
