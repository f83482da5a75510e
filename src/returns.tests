// Returns of jobs with several unchecked welds. A job in the model never has more than one, since
// it gains a joint only by replacing one that was inspected.
import random
import ./state { Reason }
import ./workshop { flat_6mm, flat_mag, Workshop }

fn reasons(shop: Workshop, welds: [Text]) -> List<Reason?> {
  welds.map(id => shop.state.weld(id).called_for)
}

test "a return takes the newest welds as extras, and calls in the rest as suspended" {
  var shop = Workshop {}
  expect shop.test_piece("ann", shop.define(flat_mag), 10, :passed) is not none
  joints = shop.add_joints(flat_6mm, 4)
  welds = joints.map(joint => shop.weld("ann", joint))
  expect shop.hand_over("tutor", shop.job_of(joints[0]))
  (fifth, sixth) =
    (shop.weld("ann", shop.add_joint(flat_6mm)), shop.weld("ann", shop.add_joint(flat_6mm)))

  expect shop.inspect(sixth, :failed) is not none
  expect shop.state.weld(fifth).called_for is some(:extra) and shop.state.owed_by("ann") == 1
  expect shop.inspect(fifth, :failed) is not none and shop.state.owed_by("ann") == 3

  expect shop.take_back("tutor", shop.job_of(joints[0])) and shop.state.owed_by("ann") == 0
  expect reasons(shop, welds) == [:suspended, :extra, :extra, :extra]
}

// Each student welds some joints of one job, in any order. While it's away, up to three of their
// other welds fail. Those were all sampled, so every extra stays owed.
test "a return settles each student's extras from their own newest welds" (seed: u32) {
  var shop = Workshop {}, rng = random.new(seed)
  (students, mag) = (["ann", "bob", "cy"], shop.define(flat_mag))
  for student in students {
    expect shop.test_piece(student, mag, 10, :passed) is not none
  }

  var joints = shop.add_joints(flat_6mm, 1 + rng.below(15))
  rng.shuffle(edit joints)
  work = joints.map(joint => {
    welder = rng.below(3)
    (welder, shop.weld(students[welder], joint))
  })

  job = shop.job_of(joints[0])
  expect shop.hand_over("tutor", job)
  failures = students.map(_ => rng.below(4))
  for at, student in students {
    samples = shop.add_joints(flat_6mm, 3).map(joint => {
      expect shop.claim_joint(student, joint) is not none
      shop.finish(student, joint, 0) else panic("refused")
    })

    for weld in samples[..failures[at]] { expect shop.inspect(weld, :failed) is not none }
  }

  expect shop.take_back("tutor", job)
  for at, student in students {
    newest_first = work.filter(one => one.0 == at).map(one => one.1).reversed()
    extras = min(2 * failures[at], newest_first.size)
    rest: Reason? = if failures[at] >= 2 { :suspended } else { none }
    expect shop.state.owed_by(student) == 2 * failures[at] - extras
    for i, reason in reasons(shop, newest_first) {
      expect reason == if i < extras { some(Reason.extra) } else { rest }
    }
  }
}
