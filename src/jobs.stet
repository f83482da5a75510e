// The routes by which instructors take in repair work, and list it.
import json { Json }
import server/http { Created, Reply, Request, Response, Staff }
import server/saved_state { Tx }
import server/verbs { Verbs }
import ./access
import ./job_views { job_view, JobView }
import ./paging { Page, Wanted }
import ./progress { Status }
import ./ranges { Features }
import ./state { database, Job, Joint, Name, State }

pub fn add_routes(edit router: http.Router<Text>) {
  // The largest job is more than the usual limit on a body.
  router.with(http.Options { max_body: 1 << 20 }, group => group.write("POST /jobs", create))
  router.read("GET /jobs", list)
  router.read("GET /jobs/:id", show)
}

pub data NewJoint is Json { label: Name, features: Features }
pub type NewJoints = List<NewJoint> where 1 <= it.size <= 200
pub data NewJob is Json { title: Name, customer: Name, joints: NewJoints }

// Returns the job's id.
pub fn take_in(edit state: State, edit tx: Tx, new: NewJob) -> Text {
  // The rules take the stored joints at their word, so they have to be what the instructor said.
  claim if succeeds {
    every wanted in new.joints { is_listed(state, result, wanted) }
  }

  claim succeeds == ((old tx).role >= access.instructor)

  access.require_instructor(tx)
  job = tx.new_id()
  state.jobs.insert(job, Job { title: new.title, customer: new.customer, taken_in_at: tx.now })
  for joint in new.joints {
    state.joints.insert(tx.new_id(), Joint { job, label: joint.label, features: joint.features })
  }

  job
}

spec fn is_listed(state: State, job: Text, wanted: NewJoint) -> Bool {
  any id: Text {
    state.joints.row(id) is some(joint)
      and joint.job == job
      and joint.label == wanted.label
      and joint.features == wanted.features
      and joint.stage is :open
  }
}

data JobSummary is Json {
  id: Text,
  title: Text,
  customer: Text,
  taken_in_at: Moment,
  status: Status,
}

fn create(caller: Staff<Text>, request: Request, new: NewJob) -> Response {
  database.write(request, caller, (state, tx) => {
    id = take_in(edit state, edit tx, new)
    Created(job_view(state, id, tx.now)).respond()
  })
}

data Filter { status: Status? }
Filter is http.Query { null_is_none = false }

fn list(_: Staff<Text>, request: Request, wanted: Wanted, filter: Filter) -> Page<JobSummary> {
  database.read(request, state => {
    page = state.jobs.all().reversed().page(wanted.from, wanted.limit, (id, job) => {
      status = progress.status(state, id)
      if filter.status is some(only) and status != only { return none }
      JobSummary {
        id,
        title: job.title,
        customer: job.customer,
        taken_in_at: job.taken_in_at,
        status,
      }
    })

    paging.reply(page)
  })
}

fn show(_: Staff<Text>, request: Request, id: Str) -> JobView {
  now = Clock.now()
  database.read(request, state => job_view(state, id, now))
}
