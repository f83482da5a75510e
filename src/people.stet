// The routes by which instructors find students, and the head says who teaches and who has left.
import json { Json }
import server/http { Request, Response, Staff }
import server/members { Member }
import server/verbs { Verbs }
import ./access
import ./claims
import ./paging { Page, Wanted }
import ./state { database }

pub fn add_routes(edit router: http.Router<Text>) {
  router.read("GET /people", list)
  router.write("PUT /people/:id/role", set_role)
}

type Role = student | instructor | head | left

data PersonView is Json { id: Text, name: Text, role: Role }

fn view(member: Member) -> PersonView {
  role: Role = if member.disabled {
    :left
  } else if member.role >= access.head {
    :head
  } else if access.is_instructor(member.role) {
    :instructor
  } else {
    :student
  }

  PersonView { id: member.id, name: member.name, role }
}

fn list(_: Staff<Text>, wanted: Wanted) -> Page<PersonView> {
  page = database.members().list(wanted.from, wanted.limit)
  Page { items: page.items.map(view), next: page.next }
}

type GivenRole = student | instructor | left

data NewRole is Json { role: GivenRole }

// Someone who has left can't log in and holds no joint. The rest of their record stays.
fn set_role(caller: Staff<Text>, request: Request, id: Str, new: NewRole) -> Response {
  database.write(request, caller, (state, tx) => {
    access.require_head(tx)
    permission = members.as_staff(caller)
    rank = if new.role is :instructor { access.instructor } else { access.student }
    members.set_role(edit tx, id, rank, permission, database)
    match new.role {
      :student | :instructor => members.enable(edit tx, id, permission, database)
      :left => {
        members.disable(edit tx, id, permission, database)
        claims.release_all(edit state, id)
      }
    }

    http.empty(204)
  })
}
