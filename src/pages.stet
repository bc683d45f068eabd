// The routes of the operators' pages, which each have a module in pages/. They only read.
// assets/page.js sends their forms to the JSON routes, and follows a running batch's events.
import error
import server/http { Anyone, Request, Response }
import server/verbs { Verbs }
import ./fairness
import ./pages/batch_page
import ./pages/common { layout }
import ./pages/compare_page
import ./pages/front_page
import ./pages/list_page
import ./pages/state_page

const script: Literal = embed "assets/page.js"
const style: Literal = embed "assets/style.css"

pub fn add_routes(edit router: http.Router<Text>) {
  router.read("GET /", front_page.show)
  router.read("GET /ui", list_page.show)
  router.with(fairness.entries_route_options, group => {
    group.read("GET /ui/batches/:id", batch_page.show)
    group.read("GET /ui/compare", compare_page.show)
  })

  // An earlier state takes as long as its entries did, so like the API's it has no limit on time.
  router.any_cpu(group => group.stream("GET /ui/batches/:id/state", state_page.show))

  router.read("GET /page.js", (_: Anyone) => http.asset("text/javascript", script))
  router.read("GET /style.css", (_: Anyone) => http.asset("text/css", style))
}

// A page's failure is shown as a page, and any other as JSON.
pub fn errors(request: Request, failure: error.Error) -> Response {
  if not request.path.starts_with("/ui") { return http.coded_errors(request, failure) }
  if failure.status == 401 { return http.redirect("/") }
  layout(failure.status, "That can't be shown", "<p>{failure.public_message()}</p>")
}
