import server/scenarios { anonymous, start }
import ./bodies { mag_standard }
import ./scene { created_id, log_in, Person, record_lists, refusal, sign_up, with_server }

with scenarios

test "only the head appoints an instructor, or takes that back" {
  with_server(() => {
    (head, ann, bob) = (log_in("head"), sign_up("ann"), sign_up("bob"))
    expect ann.give_role(ann, "instructor").status() == 403
    expect head.give_role(ann, "instructor").status() == 204
    expect ann.define(mag_standard).status() == 201
    for role in ["instructor", "student", "left"] {
      expect ann.give_role(bob, role).status() == 403
    }

    expect head.give_role(head, "left").status() == 403
    expect head.give_role(ann, "student").status() == 204
    expect ann.define(mag_standard).status() == 403
  })
}

test "a new head can shut out the one who has left" {
  with_server(() => {
    first = log_in("head")
    start(["HEAD_NAME=next", "HEAD_PASSWORD=next password"])
    next = log_in("next")
    expect next.give_role(first, "left").status() == 204
    expect first.define(mag_standard).status() == 401
  })
}

type Turnover = new_head | new_instructor | new_student | oldest_leaves | restart
type Turnovers = List<Turnover> where it.size <= 8

test "whoever has come and gone, the newest head can shut out anyone, and nobody can oust them" (
  steps: Turnovers,
) {
  set_time_limit(120s)
  with_server(() => {
    var head = log_in("head"), others = List<Person>()
    for at, step in steps {
      name = "person{at}"
      match step {
        :new_head => {
          start(["HEAD_NAME={name}", "HEAD_PASSWORD={name} password"])
          others.push(replace(edit head, log_in(name)))
        }
        :new_instructor => {
          others.push(sign_up(name))
          expect head.give_role(others[others.size - 1], "instructor").status() == 204
        }
        :new_student => others.push(sign_up(name))
        :oldest_leaves => if not others.is_empty() { shut_out(head, others.remove(0)) }
        :restart => start([])
      }

      for other in others { expect other.give_role(head, "left").status() == 403 }
    }

    for other in others { shut_out(head, other) }
  })
}

fn shut_out(head: Person, leaver: Person) {
  expect head.give_role(leaver, "left").status() == 204
  expect leaver.get("/standards").status() == 401
}

test "an instructor doesn't inspect their own weld" {
  with_server(() => {
    (head, ann) = (log_in("head"), sign_up("ann"))
    _ = head.qualify(ann)
    weld = created_id(ann.weld(head.add_joint()))
    expect head.give_role(ann, "instructor").status() == 204
    expect refusal(ann.inspect(weld, "passed")) == "403 own_work"
  })
}

test "a student who has left is shut out, and is still named in the report" {
  with_server(() => {
    (head, ann) = (log_in("head"), sign_up("ann"))
    _ = head.qualify(ann)
    joint = head.add_joint()
    expect ann.weld(joint).status() == 201
    expect head.give_role(ann, "left").status() == 204
    expect ann.get("/board").status() == 401
    expect head.get("/joints/{joint.id}/cleared").int_at("items.size") == 0
    expect anonymous().post("/login", "name=ann&password=ann+password", :form).status() == 403
    expect head.get("/jobs/{joint.job}/report").text_at("joints.0.welds.0.welder") == "ann"

    first = head.get("/people?limit=1")
    expect first.text_at("items.0.role") == "head"
    expect head.get("/people?from={first.text_at("next")}").text_at("items.0.role") == "left"

    expect head.give_role(ann, "student").status() == 204
    expect log_in("ann").get("/board").status() == 200
  })
}

test "logging out or leaving shuts a session out of its own record and claims" {
  with_server(() => {
    (head, ann) = (log_in("head"), sign_up("ann"))
    _ = head.qualify(ann)
    (claimed, open) = (head.add_joint(), head.add_joint())
    expect ann.claim_joint(claimed).status() == 201
    paths = record_lists.map(list => "/students/{ann.id}/{list}")
    for path in paths { expect ann.get(path).status() == 200 }

    (logs_out, status) = each((true, "claimed"), (false, "open"))
    ended = if logs_out { ann.post("/logout") } else { head.give_role(ann, "left") }
    expect ended.status() == 204
    for path in paths { expect ann.get(path).status() == 401 }
    expect ann.claim_joint(open).status() == 401 and ann.finish(claimed).status() == 401
    expect ann.release(claimed).status() == 401
    expect head.status_of(claimed) == status and head.status_of(open) == "open"
  })
}

test "an instructor who is made a student again sees nobody else's record" {
  with_server(() => {
    (head, ann, bob) = (log_in("head"), sign_up("ann"), sign_up("bob"))
    for (role, status) in [("instructor", 200), ("student", 404)] {
      expect head.give_role(bob, role).status() == 204
      for list in record_lists {
        expect bob.get("/students/{ann.id}/{list}").status() == status
      }
    }
  })
}
