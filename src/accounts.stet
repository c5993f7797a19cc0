// Signing up, logging in and logging out.
import error
import settings
import server/account
import server/http { Anyone, NoLimit, Request, Response, SignedIn }
import server/members
import server/verbs { Verbs }
import ./admission { Admission }
import ./reserve
import ./state { database }

pub fn add_routes(edit router: http.Router<Text>) {
  router.write("POST /logout", log_out)

  // These hash a password, so they get a longer time limit.
  router.with(members.slow, group => {
    group.write("POST /join", join)
    group.write("POST /login", log_in)
  })
}

// server/members limits sign-ups and logins itself. A refused join key never reaches it.
fn join(_: Anyone<NoLimit>, request: Request) -> Response {
  // This comes first, or a 409 would tell a stranger which names are taken.
  settings.Given<Admission>.get().must_admit(join_key_in(request))
  reserve.must_allow_sign_up()

  members.sign_up_and_log_in(request, members.login_in(request, "name"), database, (_, member) => {
    // A coordinator would trust an address, and this server can't check whose it is.
    if member.unconfirmed {
      fail error.new(400, "a name can't be an email address", code: "bad_name")
    }

    member.to_member().to_response()
  })
}

// A key that can't be read, such as a number, counts as missing, so an open server ignores it too.
fn join_key_in(request: Request) -> Text? {
  account.text_if_sent(request, "join_key") catch _ { none }
}

fn log_in(_: Anyone<NoLimit>, request: Request) -> Response {
  reserve.must_allow_login()
  members.log_in_by_name(request, database)
}

fn log_out(caller: SignedIn<Text>, request: Request) -> Response {
  members.log_out(request, caller, database)
}
