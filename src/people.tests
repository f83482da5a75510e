import server/scenarios { anonymous, start }
import ./scene { created_id, log_in, mag_standard, record_lists, refusal, sign_up, with_server }

with scenarios

test "only the head appoints an instructor, or takes that back" {
  with_server(() => {
    (head, ann, bo) = (log_in("head"), sign_up("ann"), sign_up("bo"))
    expect ann.give_role(ann, "instructor").status() == 403
    expect head.give_role(ann, "instructor").status() == 204
    expect ann.post("/standards", mag_standard).status() == 201
    for role in ["instructor", "student", "left"] { expect ann.give_role(bo, role).status() == 403 }
    expect head.give_role(head, "left").status() == 403
    expect head.give_role(ann, "student").status() == 204
    expect ann.post("/standards", mag_standard).status() == 403
  })
}

test "a new head can shut out the one who has left" {
  with_server(() => {
    first = log_in("head")
    start(["HEAD_NAME=next", "HEAD_PASSWORD=next password"])
    next = log_in("next")
    expect next.give_role(first, "left").status() == 204
    expect first.post("/standards", mag_standard).status() == 401
  })
}

test "an instructor doesn't inspect their own weld" {
  with_server(() => {
    (head, ann) = (log_in("head"), sign_up("ann"))
    _ = head.qualify(ann)
    weld = created_id(ann.weld(head.add_joint()))
    expect head.give_role(ann, "instructor").status() == 204
    expect refusal(ann.inspect(weld, "passed")) == "403 own_work"
  })
}

test "a student who has left is shut out, and is still named in the report" {
  with_server(() => {
    (head, ann) = (log_in("head"), sign_up("ann"))
    _ = head.qualify(ann)
    joint = head.add_joint()
    expect ann.weld(joint).status() == 201
    expect head.give_role(ann, "left").status() == 204
    expect ann.get("/board").status() == 401
    expect head.get("/joints/{joint.id}/cleared").int_at("items.size") == 0
    expect anonymous().post("/login", "name=ann&password=ann+password", :form).status() == 403
    expect head.get("/jobs/{joint.job}/report").text_at("joints.0.welds.0.welder") == "ann"

    first = head.get("/people?limit=1")
    expect first.text_at("items.0.role") == "head"
    expect head.get("/people?from={first.text_at("next")}").text_at("items.0.role") == "left"

    expect head.give_role(ann, "student").status() == 204
    expect log_in("ann").get("/board").status() == 200
  })
}

test "logging out or leaving shuts a session out of its own record and claims" {
  with_server(() => {
    (head, ann) = (log_in("head"), sign_up("ann"))
    _ = head.qualify(ann)
    (claimed, open) = (head.add_joint(), head.add_joint())
    expect ann.claim_joint(claimed).status() == 201
    paths = record_lists.map(list => "/students/{ann.id}/{list}")
    for path in paths { expect ann.get(path).status() == 200 }

    ended = if each(true, false) { ann.post("/logout") } else { head.give_role(ann, "left") }
    expect ended.status() == 204
    for path in paths { expect ann.get(path).status() == 401 }
    expect ann.claim_joint(open).status() == 401 and ann.finish(claimed).status() == 401
    expect ann.delete("/joints/{claimed.id}/claim").status() == 401
    expect head.status_of(claimed) == "claimed" and head.status_of(open) == "open"
  })
}

test "an instructor who is made a student again sees nobody else's record" {
  with_server(() => {
    (head, ann, bo) = (log_in("head"), sign_up("ann"), sign_up("bo"))
    for (role, status) in [("instructor", 200), ("student", 404)] {
      expect head.give_role(bo, role).status() == 204
      for list in record_lists {
        expect bo.get("/students/{ann.id}/{list}").status() == status
      }
    }
  })
}
