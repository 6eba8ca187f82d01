// Signing up, logging in and leaving.
import error
import settings { Secret }
import sha256
import server/account
import server/http { Anyone, NoLimit, Request, Response, SignedIn }
import server/members
import server/verbs { Verbs }
import ./state { database, State }

// With no code, anyone may join.
pub data Joining { code: Secret? }

pub fn add_routes(edit router: http.Router<Text>) {
  router.write("POST /logout", log_out)

  // These hash a password, so they get a longer time limit.
  router.with(members.slow, group => {
    group.write("POST /join", join)
    group.write("POST /login", log_in)
    group.write("DELETE /me", leave)
  })

  members.on_removed(edit router, database, State.remove_member)
}

// server/members limits these two itself.
fn join(_: Anyone<NoLimit>, request: Request) -> Response {
  // With a join code set, nobody is signed up without it.
  claim before members.sign_up_by_name(_, _) {
    any settings.Given<Joining>.get() returned joining {
      joining.code is none or has_code(_, _) returned true
    }
  }

  if settings.Given<Joining>.get().code is some(code) { check_code(request, code) }
  members.sign_up_by_name(request, database)
}

// Fails with 403 unless the request has this code.
//
// The library only limits what happens within a sign-up, so the code is tested in one that saves
// nothing. That can't be the caller's own, whose 400 or 409 would come first. And a right code has
// to wait its turn as a wrong one does, or the wait would tell them apart.
fn check_code(request: Request, code: Secret) {
  (password, rules) = (account.Password("this is never stored"), account.PasswordRules {})
  _ = account.sign_up_with_rules(request, "newcomer", password, rules, (_, _) => {
    if not has_code(request, code) {
      fail error.forbidden("the join code is missing or wrong", code: "bad_code")
    }
  })
}

// It compares hashes, so that its time doesn't even show the code's length.
fn has_code(request: Request, code: Secret) -> Bool {
  sent = account.text_in(request, "code") catch error.Error { status: 400, .. } { return false }
  sha256.constant_time_eq(sha256.sha256(sent), sha256.sha256(code.expose()))
}

fn log_in(_: Anyone<NoLimit>, request: Request) -> Response {
  members.log_in_by_name(request, database)
}

fn log_out(caller: SignedIn<Text>, request: Request) -> Response {
  members.log_out(request, caller, database)
}

// Ten minutes after logging in, a member has to send their password to do this.
fn leave(caller: SignedIn<Text>, request: Request) -> Response {
  password = account.password_if_sent(request)
  members.delete_account(request, caller, password, database, password_grace: 600s)
}
