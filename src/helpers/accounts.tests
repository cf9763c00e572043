// The people in a scene. A login such as "elif" stands for the address elif@example.com.
//
// `Server.FILE.NAME(…)` makes the call that the page would. A client's `send` sends it and returns
// the result, or fails as it would on the page. `post_call` returns the whole reply.
import server/scenarios {
  Checkpoint, TestClient, anonymous, as_user, becomes_true, checkpoint, last_as_reply,
}
import ../account
import ../people
import ../reset
import ../roles { Role }

// The settings in `play` add a head master, who is `signed_in("admin")`.
pub fn signed_in(login: Str) -> TestClient {
  signing_in = Server.account.sign_in("{login}@example.com", "a-password")
  as_user(login).with_login(anonymous().post_call(signing_in))
}

// Returns someone whom the head master has invited, and their account's id. `login` is also their
// name, unless they're given one.
pub fn invited(login: Str, role: Role = :apprentice, name: Str? = none) -> (TestClient, Text) {
  (admin, since) = (signed_in("admin"), checkpoint())
  admin.send(Server.people.invite(name else login, "{login.lower_ascii()}@example.com", role))
  anonymous().send(Server.reset.set_password(mailed_code(login, since), "a-password"))
  (signed_in(login), id_for_login(admin, login.lower_ascii()))
}

// Returns a new apprentice.
pub fn joined(login: Str) -> TestClient { invited(login).0 }

pub fn id_of(person: TestClient) -> Text { person.send(Server.account.me()).id }

// This also finds someone who can't sign in.
pub fn id_for_login(master: TestClient, login: Str) -> Text {
  everyone = master.send(Server.people.list())
  copy (everyone.first_where(it => it.email == "{login}@example.com") else panic("not listed")).id
}

// Returns the code in the newest mail to them, which starts with a link that ends in it.
pub fn mailed_code(login: Str, since: Checkpoint) -> Text {
  to_them: Text = "MAIL {login.lower_ascii()}@example.com"
  expect becomes_true(20s, () => not since.outgoing_calls(to_them).is_empty())
  line = copy last_as_reply(since.outgoing_calls(to_them)).body.lines()[0]
  Text(line.cut('#').1 else panic("it has no link"))
}
