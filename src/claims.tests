import tasks
import server/scenarios { day, wait }
import ./bodies { mag_standard, plate, StandardBody }
import ./scene { log_in, refusal, sign_up, with_server }

with scenarios

test "a student claims a joint in their range, and nobody else can until it's released" {
  with_server(() => {
    (head, ann, bob) = (log_in("head"), sign_up("ann"), sign_up("bob"))
    (skill, _) = (head.qualify(ann), head.qualify(bob))
    joint = head.add_joint(plate("3,20", `"mag","mig"`, `"flat","vertical_up"`))
    expect ann.claim_joint(joint).text_at("qualification") == skill
    expect ann.get("/students/{ann.id}/claims").text_at("items.0.joint") == joint.id
    expect head.status_of(joint) == "claimed"
    expect refusal(bob.claim_joint(joint)) == "409 not_open"
    expect bob.release(joint).status() == 404

    releaser = if each(true, false) { ann } else { head }
    expect releaser.release(joint).status() == 204
    expect bob.claim_joint(joint).status() == 201
  })
}

test "ranges from separate tests are never combined" {
  with_server(() => {
    (head, ann) = (log_in("head"), sign_up("ann"))
    _ = head.qualify(ann, "10")
    thin_overhead = StandardBody {
      ..mag_standard,
      processes: ["mag", "tig"],
      positions: ["overhead", "vertical_up"],
      thinnest: `{"mm":1}`,
    }

    _ = head.qualify(ann, "3", thin_overhead)

    for alone in [plate("20", `"mig"`), plate("1", `"tig"`, `"overhead"`)] {
      expect ann.claim_joint(head.add_joint(alone)).status() == 201
    }

    mixed = [
      plate("1,20", positions: `"vertical_up"`),
      plate("20", positions: `"overhead"`),
      plate("5", positions: `"flat","overhead"`),
      plate("5", `"mig","tig"`, `"vertical_up"`),
    ]

    for features in mixed {
      expect refusal(ann.claim_joint(head.add_joint(features))) == "403 not_qualified"
    }
  })
}

test "a claim ends when its qualification lapses" {
  with_server(() => {
    (head, ann, bob) = (log_in("head"), sign_up("ann"), sign_up("bob"))
    _ = head.qualify(ann)
    joint = head.add_joint()
    expect ann.claim_joint(joint).status() == 201
    wait(day * 10)
    expect head.status_of(joint) == "open"
    expect ann.get("/students/{ann.id}/claims").int_at("items.size") == 0
    expect refusal(ann.claim_joint(joint)) == "403 not_qualified"
    _ = head.qualify(bob)
    expect bob.claim_joint(joint).status() == 201
  })
}

test "a withdrawn joint can't be claimed" {
  with_server(() => {
    (head, ann) = (log_in("head"), sign_up("ann"))
    _ = head.qualify(ann)
    joint = head.add_joint()
    expect head.withdraw(joint).status() == 204
    expect refusal(ann.claim_joint(joint)) == "409 not_open"
  })
}

test "when three students claim a joint at once, one gets it" {
  with_server(() => {
    head = log_in("head")
    students = ["ann", "bob", "cy"].map(name => sign_up(name))
    for student in students { _ = head.qualify(student) }
    joint = head.add_joint()
    statuses =
      simulate(only: [], () => tasks.map_index(3, i => students[i].claim_joint(joint).status()))
    expect statuses.sorted() == [201, 409, 409]
  })
}
