// The job board: the joints that a student is cleared for, and the students who are cleared for a
// joint.
import error
import json { Json }
import server/http { Request, SignedIn, Staff }
import server/verbs { Verbs }
import ./paging { Page, PageSize, Wanted }
import ./qualifications
import ./ranges { Features }
import ./state { database, State }

pub fn add_routes(edit router: http.Router<Text>) {
  router.read("GET /board", show)
  router.read("GET /joints/:id/cleared", list_cleared)
}

// A joint that the student could claim, and the qualification that welding it would keep current.
pub data Offer { joint: Text, qualification: Text, lapses_at: Moment }

// The skill that's nearest to lapsing comes first, and then the joint that has waited longest.
pub fn offers(state: State, student: Str, now: Moment) -> List<Offer> {
  // The board has the joints that the student could claim, and no others.
  claim every offer in result { is_fair(state, student, offer, now) }
  claim every id: Text {
    if can_claim(state, student, id, now) { result.any(offer => offer.joint == id) }
  }

  claim every i in 1..result.size { result[i - 1].lapses_at <= result[i].lapses_at }

  held = state.held_by(student, now)
  var found = List<Offer>()
  for row in state.joints.all_with_key(it => it.is_to_do, true) {
    invariant every offer in found { is_fair(state, student, offer, now) }
    invariant every id: Text {
      if can_claim(state, student, id, now) {
        _rest.rows_left().has(id) or found.any(offer => offer.joint == id)
      }
    }

    joint = row.value()
    if not state.is_on_board(joint, now) { continue }
    chosen = qualifications.choose(held, joint.features, now) else continue
    found.push(Offer {
      joint: row.key(),
      qualification: chosen.id,
      lapses_at: chosen.qualification.lapses_at(),
    })
  }

  found.sort_by(offer => offer.lapses_at)  // The sort is stable, and ids are in order of age.
  found
}

spec fn can_claim(state: State, student: Str, id: Str, now: Moment) -> Bool {
  state.joints.row(id) is some(joint)
    and state.is_free(joint, now)
    and state.is_cleared(student, joint, now)
}

spec fn is_fair(state: State, student: Str, offer: Offer, now: Moment) -> Bool {
  state.joints.row(offer.joint) is some(joint)
    and state.is_free(joint, now)
    and state.qualifications.row((student, offer.qualification)) is some(held)
    and held.clears(joint.features, now)
    and offer.lapses_at == held.lapses_at()
    and state.lapses_first(student, offer.qualification, joint, now)
}

pub data OfferView {
  joint: Text,
  job: Text,
  label: Text,
  features: Features,
  qualification: Text,
  lapses_at: Moment,
}

pub fn view(state: State, offer: Offer) -> OfferView {
  joint = state.joint(offer.joint)
  OfferView {
    joint: offer.joint,
    job: state.job(joint).title,
    label: joint.label,
    features: joint.features,
    qualification: offer.qualification,
    lapses_at: offer.lapses_at,
  }
}

data Board is Json { items: List<OfferView>, total: Int }

// The board's order depends on who asks and when, so it has no cursor.
data Window is http.Query { skip: Size = 0, limit: PageSize = 50 }

fn show(caller: SignedIn<Text>, request: Request, window: Window) -> Board {
  now = Clock.now()
  database.read(request, state => {
    all = offers(state, caller.id, now)
    shown = all[min(window.skip, all.size)..].first_items(window.limit)
    Board { items: shown.map(offer => view(state, offer)), total: all.size }
  })
}

data Cleared is Json { student: Text, qualification: Text, lapses_at: Moment }

fn list_cleared(_: Staff<Text>, request: Request, id: Str, wanted: Wanted) -> Page<Cleared> {
  (now, people) = (Clock.now(), database.members())
  database.read(request, state => {
    joint = error.found(state.joints.get(id))
    page = state.qualifications.all()
      .page(wanted.from, wanted.limit, ((student, held), qualification) => {
        if not qualification.clears(joint.features, now) { return none }
        if people.get(student) is some(person) and person.disabled { return none }
        Cleared { student, qualification: held, lapses_at: qualification.lapses_at() }
      })

    paging.reply(page)
  })
}
