// Signing up, logging in and leaving, and who is a tutor.
import error
import server/account
import server/http { Anyone, NoLimit, Request, Response, SignedIn, Staff }
import server/members
import server/verbs { Verbs }
import /src/state { database, head_tutor_role, tutor_role }

pub fn add_routes(edit router: http.Router<Text>) {
  router.write("POST /logout", log_out)
  router.write("PUT /tutors/:member", appoint)
  router.write("DELETE /tutors/:member", dismiss)

  // These hash a password, so they get a longer time limit.
  router.with(members.slow, group => {
    group.write("POST /join", join)
    group.write("POST /login", log_in)
    group.write("DELETE /me", leave)
  })
}

// server/members limits the rate of these two itself.
fn join(_: Anyone<NoLimit>, request: Request) -> Response {
  members.sign_up_by_name(request, database)
}

fn log_in(_: Anyone<NoLimit>, request: Request) -> Response {
  members.log_in_by_name(request, database)
}

fn log_out(caller: SignedIn<Text>, request: Request) -> Response {
  members.log_out(request, caller, database)
}

// Ten minutes after logging in, a member has to send their password to do this.
fn leave(caller: SignedIn<Text>, request: Request) -> Response {
  password = account.password_if_sent(request)
  members.delete_account(request, caller, password, database, password_grace: 600s)
}

// A new head tutor gets a role above every member's, so that they can dismiss any earlier one.
pub fn role_for_head_tutor(name: Str) -> Int {
  // A member isn't added again, but the library warns if they have less than this role.
  if database.members().by_name(name) is not none { return head_tutor_role }

  var role = head_tutor_role, from = ""
  loop {
    page = database.members().list(from, 1_000)
    for member in page.items { role = max(role, member.role + 1) }
    from = page.next else return role
  }
}

fn appoint(head: Staff<Text>, request: Request, member: Str) -> Response {
  set_role(head, request, member, tutor_role)
}

fn dismiss(head: Staff<Text>, request: Request, member: Str) -> Response {
  set_role(head, request, member, 0)
}

fn set_role(head: Staff<Text>, request: Request, member: Str, role: Int) -> Response {
  if head.role < head_tutor_role { fail error.forbidden("only the head tutor may do that") }

  // `as_staff` refuses to change anyone whose role isn't below the caller's.
  database.write(request, head, (_, tx) => {
    members.set_role(edit tx, member, role, members.as_staff(head), database)
    if role < tutor_role { tx.withhold_stored_responses(member) }
    http.empty(204)
  })
}
