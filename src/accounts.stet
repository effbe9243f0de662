// Signing up, logging in and out, and new passwords.
import error
import json { Json }
import unicode
import server/account
import server/http { Anyone, NoLimit, Request, Response, SignedIn, Staff }
import server/members
import server/saved_state { Tx }
import server/verbs { Verbs }
import ./access
import ./state { State, database }

pub fn add_routes(edit router: http.Router<Text>) {
  router.write("POST /logout", log_out)

  // These hash a password, so they get a longer time limit.
  router.with(members.slow, group => {
    group.write("POST /join", join)
    group.write("POST /login", log_in)
    group.write("POST /password", change_password)
    group.write("POST /meadows/:id/students/:name/password", reset_password)
  })
}

// server/members limits these two itself.
fn join(_: Anyone<NoLimit>, request: Request) -> Response {
  members.sign_up_by_name(request, database)
}

fn log_in(_: Anyone<NoLimit>, request: Request) -> Response {
  members.log_in_by_name(request, database)
}

fn log_out(caller: SignedIn<Text>, request: Request) -> Response {
  members.log_out(request, caller, database)
}

// The library applies joining's other rules to a new password, but compares it with the name only
// at joining.
pub fn refuse_name_as_password(password: Str, name: Str) {
  if unicode.name_key(password) == unicode.name_key(name) {
    fail error.bad_request(
      "the password can't be the name that you sign in with",
      code: "bad_password",
    )
  }
}

// Reads a new password for the member called `name`.
fn new_password_in(request: Request, body: http.Body, field: Literal, name: Str) -> Text {
  _ = account.password_in(request, field)  // This refuses a missing one, as joining does.

  // `text_in` reads a form too, but refuses a NUL, which a password may have.
  password = json.parse(body.bytes).at(field).text() catch _ { account.text_in(request, field) }
  refuse_name_as_password(password, name)
  password
}

data Account is Json { name: Text }

fn change_password(caller: SignedIn<Text>, request: Request, body: http.Body) -> Response {
  name = database.members().get(caller.id)?.name else panic("no account is ever removed")
  old_password = account.password_in(request, "old_password")
  new_password = account.Password(new_password_in(request, body, "new_password", name))
  members.new_password(request, caller, old_password, new_password, database, (_, member) => {
    http.json_of(200, Account { name: member.name })  // The library adds the new token.
  })
}

fn reset_password(
  caller: Staff<Text>,
  request: Request,
  id: Str,
  name: Str,
  body: http.Body,
) -> Response {
  // Hashing is slow, so it comes after the refusals and before the change, which checks them again.
  student = access.student_to_reset(database.state(), database.members(), caller.id, id, name)
  hash = members.hash_password(new_password_in(request, body, "password", student.name), database)
  database.write(request, caller, (state, tx) => {
    set_student_password(state, edit tx, members.as_staff(caller), id, name, hash)
    http.empty(204)
  })
}

fn set_student_password(
  state: State,
  edit tx: Tx,
  permission: members.Permission,
  id: Str,
  name: Str,
  hash: members.PasswordHash,
) {
  // It sets only the password of someone who is enrolled in a meadow that the caller teaches, and
  // who was found to be no instructor.
  claim before members.set_password(_, member_id, _, _, _) {
    any access.student_to_reset(_, _, _, _, _) returned found {
      found.id == member_id and found.role < access.instructor_role
    }
  }

  claim before members.set_password(_, member_id, _, _, _) {
    state.meadows.row(id)?.instructor == old tx.user_id and state.students.has((id, member_id))
  }

  student = access.student_to_reset(state, tx.members, tx.user_id, id, name)
  members.set_password(edit tx, student.id, hash, permission, database)
}
