// Who may do what. A route that takes `Staff` is for instructors, and the other tests of a caller
// are here.
import error
import server/http { MaybeStaff }
import server/members { Members }
import server/saved_state { Tx }
import ./state { database }

// A member's role, as the library stores it. A higher role includes the lower ones.
pub const student = 0
pub const instructor = 1
pub const head = 2

// Whoever signs up has role 0. The other claims use `instructor` too, so they can't catch a slip.
pub proof fn newcomer_is_no_instructor() { claim not is_instructor(0) }

// A head can shut out only those of a lower role, so each new head's is above everyone else's.
pub fn role_for_new_head(people: Members) -> Int {
  highest = people.list().items.map(person => person.role).max() else 0
  max(highest + 1, head)
}

pub fn is_instructor(role: Int) -> Bool { role >= instructor }

// Whether the caller is an instructor as the change is made. `tx.role` is from when their request
// began, and they may have been appointed since.
pub fn is_instructor_now(tx: Tx) -> Bool {
  // The rule on instructors' welds calls this too, so it can't catch a slip here.
  claim result == (max(tx.role, tx.members.get(tx.user_id)?.role else 0) >= instructor)

  is_instructor(tx.role)
    or (tx.members.get(tx.user_id) is some(member) and is_instructor(member.role))
}

// Leave to read one student's record. Each of its lists takes one, and only this module makes them.
pub type Permit { pub readonly student: Text }

// A student's record is for them and the instructors. Anyone else gets 404, as if it didn't exist.
pub fn permit_record(asker: MaybeStaff<Text>, owner: Str) -> Permit {
  claim if succeeds {
    result.student == owner and (asker.caller.id == owner or asker.caller.role >= instructor)
  }

  if asker.caller.id != owner and not is_instructor(asker.caller.role) { fail error.not_found() }
  _ = error.found(database.members().get(owner))
  Permit { student: owner }
}

// An instructor may weld too, and then needs a colleague to judge the work.
pub fn refuse_own_work(tx: Tx, welder: Str) {
  if tx.user_id == welder {
    fail error.forbidden("nobody judges their own work", code: "own_work")
  }
}

pub fn may_release(tx: Tx, claimant: Str) -> Bool {
  tx.user_id == claimant or is_instructor(tx.role)
}

// A `Staff` route has already tested this. Testing it in the change lets the rules be proved.
pub fn require_instructor(tx: Tx) {
  if not is_instructor(tx.role) { fail error.forbidden() }
}

pub fn require_head(tx: Tx) {
  if tx.role < head { fail error.forbidden() }
}
