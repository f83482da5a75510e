// How long a qualification lasts.
import server/saved_state { Tx }
import ../state { State }
import ./changes { any_change }

pub inline fn enforce(before: State, after: State, edit tx: Tx) {
  nothing_is_revived = tx.keeps_rule("nothing is revived", nothing_is_revived(before, after, tx))
  proved require nothing_is_revived

  no_lapse_is_hastened = tx.keeps_rule("no lapse is hastened", no_lapse_is_hastened(before, after))
  proved require no_lapse_is_hastened

  welds_renew_qualifications =
    tx.keeps_rule("welds renew qualifications", welds_renew_qualifications(before, after, tx))
  proved require welds_renew_qualifications
}

// A qualification that has ended stays ended. Only its holder renews one, while it's current.
inline fn nothing_is_revived(before: State, after: State, tx: Tx) -> Bool {
  after.qualifications.all_changes(before.qualifications, ((student, _), was, now) => {
    earlier = was else return true
    later = now else return false
    if earlier.status(tx.now) is not :current and later.status(tx.now) is :current { return false }
    later.last_used == earlier.last_used
      or (student == tx.user_id
        and earlier.status(tx.now) is :current
        and later.last_used == tx.now)
  })
}

// Whatever the clock says, no change leaves a qualification due to lapse sooner than it was.
inline fn no_lapse_is_hastened(before: State, after: State) -> Bool {
  after.qualifications.all_changes(before.qualifications, (_, was, now) => {
    earlier = was else return true
    later = now else return false
    later.lapses_at() >= earlier.lapses_at()
  })
}

// A new weld renews the qualification that it was made under, and nothing else renews one.
inline fn welds_renew_qualifications(before: State, after: State, tx: Tx) -> Bool {
  after.welds.all_changes(before.welds, (_, was, now) => {
    if was is not none { return true }
    weld = now else return true
    renewed = after.qualifications.get(weld.made.qualification_key()) else return false
    renewed.last_used >= tx.now
  })
    and after.qualifications.all_changes(before.qualifications, (key, was, now) => {
      was is none or was?.last_used == now?.last_used or has_new_weld(before, after, key)
    })
}

inline fn has_new_weld(before: State, after: State, qualification: (Text, Text)) -> Bool {
  any_change(before.welds, after.welds, (_, was, now) => {
    weld = now else return false
    was is none and weld.made.qualification_key() == qualification
  })
}
