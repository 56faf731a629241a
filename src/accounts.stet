// Signing up, and logging in and out. An account is named by its address, which never changes, so
// whatever is granted to an address stays with one account.
import error
import json { Json }
import server/account
import server/http { Anyone, NoLimit, Request, Response, SignedIn }
import server/members
import server/saved_state { Draft }
import server/verbs { Verbs }
import ./address { Address }
import ./state { database }

pub fn add_routes(edit router: http.Router<Text>) {
  router.write("POST /logout", log_out)

  // These hash a password, so they get a longer time limit. server/members limits their rate.
  router.with(members.slow, group => {
    group.write("POST /join", join)
    group.write("POST /login", log_in)
  })
}

data Credentials is Json { email: Text, password: account.Password }
data AccountView is Json { email: Address }

fn Credentials.address(self) -> Address {
  error.check_field("email", Address.read(@email), "isn't an email address")
}

fn join(_: Anyone<NoLimit>, request: Request, sent: Credentials) -> Response {
  email = sent.address()
  login = members.Login(Text(email), sent.password)
  members.sign_up_and_log_in(request, login, database, (Draft { state, tx }, _) => {
    state.addresses.insert(tx.user_id, email)
    http.json_of(201, AccountView { email })
  })
}

fn log_in(_: Anyone<NoLimit>, request: Request, sent: Credentials) -> Response {
  email = sent.address()
  login = members.Login(Text(email), sent.password)
  members.log_in(request, login, database, (_, _) => http.json_of(200, AccountView { email }))
}

fn log_out(caller: SignedIn<Text>, request: Request) -> Response {
  members.log_out(request, caller, database)
}
