// The page where a stranger signs in or signs up.
import server/http { IfSignedIn, Response }
import ./common { layout }

pub fn show(visitor: IfSignedIn<Text>) -> Response {
  if visitor.caller is not none { return http.redirect("/ui") }
  layout(
    200,
    "Sign in",
    body: """
      <form id="sign-in" method="post">
      <label>Name <input name="name" autocomplete="username" required></label>
      <label>Password <input name="password" type="password" required></label>
      <button formaction="/login">Sign in</button><button formaction="/join">Sign up</button>
      </form>
      """,
    is_signed_in: false,
  )
}
