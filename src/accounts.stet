// The company's accounts. Nobody signs up: an officer adds each person.
import json { Json }
import server/account
import server/http { Anyone, Created, NoLimit, Reply, Request, Response, SignedIn }
import server/members
import server/verbs { Verbs }
import ./paging { Page, Paging }
import ./roles { Officer, Role }
import ./state { database }

pub fn add_routes(edit router: http.Router<Text>) {
  router.write("POST /logout", log_out)
  router.read("GET /members", list)
  router.write("DELETE /members/:id", remove)

  // These hash a password, so they get a longer time limit.
  router.with(members.slow, group => {
    group.write("POST /login", log_in)
    group.write("PUT /me/password", change_password)
    group.write("POST /members", add)
  })
}

// server/members limits guesses itself.
fn log_in(_: Anyone<NoLimit>, request: Request) -> Response {
  members.log_in_by_name(request, database)
}

fn log_out(caller: SignedIn<Text>, request: Request) -> Response {
  members.log_out(request, caller, database)
}

data Passwords is Json { password: account.Password, new_password: account.Password }

fn change_password(caller: SignedIn<Text>, request: Request, given: Passwords) -> Response {
  members.new_password(
    request,
    caller,
    given.password,
    given.new_password,
    database,
    (_, member) => { http.json_of(200, view(member)) },
  )
}

data MemberView is Json { id: Text, name: Text, role: Role }

fn view(member: members.Member) -> MemberView {
  MemberView { id: member.id, name: member.name, role: roles.with_rank(member.role) }
}

fn list(_: Officer, wanted: Paging) -> Page<MemberView> {
  page = database.members().list(wanted.from, wanted.limit)
  Page { items: page.items.map(view), next: page.next }
}

data NewMember is Json { name: Text, password: Text, role: Role }

// `as_staff` lets an officer give any role up to their own, and remove only those below it.
fn add(officer: Officer, request: Request, new: NewMember) -> Response {
  hash = members.hash_password(new.password, database)
  database.write(request, officer, (_, tx) => {
    added = members.add_account(edit tx, new.name, hash, database)
    members.set_role(edit tx, added.id, new.role.rank, members.as_staff(officer), database)
    Created(MemberView { id: added.id, name: added.name, role: new.role }).respond()
  })
}

fn remove(officer: Officer, request: Request, id: Str) -> Response {
  database.write(request, officer, (_, tx) => {
    members.remove_account(edit tx, id, members.as_staff(officer), database)
    http.empty(204)
  })
}
