// The routes by which instructors inspect welds.
import server/http { Request, Staff }
import server/verbs { Verbs }
import ./paging { Page, Wanted }
import ./state { database }
import ./welds { weld_view, WeldView }

pub fn add_routes(edit router: http.Router<Text>) { router.read("GET /inspections", list_waiting) }

fn list_waiting(_: Staff<Text>, request: Request, wanted: Wanted) -> Page<WeldView> {
  database.read(request, state => {
    rows = state.welds.all_with_key(it => it.is_waiting, true)
    paging.reply(rows.page(wanted.from, wanted.limit, (id, _) => weld_view(state, id)))
  })
}
