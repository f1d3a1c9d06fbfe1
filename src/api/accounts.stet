// Logging in, and the staff's accounts. Nobody signs up by themselves: a manager adds them.
import error
import json { Json }
import server/account { Password }
import server/http { Anyone, Created, NoLimit, Reply, Request, Response, SignedIn, Staff }
import server/members { Member }
import server/verbs { Verbs }
import /src/access { Role }
import /src/state { database }

pub fn add_routes(edit router: http.Router<Text>) {
  router.write("POST /logout", log_out)
  router.read("GET /staff", list)
  router.write("DELETE /staff/:id", dismiss)

  // These hash a password, so they get a longer time limit.
  router.with(members.slow, group => {
    group.write("POST /login", log_in)
    group.write("POST /password", change_password)
    group.write("POST /staff", add)
  })
}

// server/members limits wrong guesses itself.
fn log_in(_: Anyone<NoLimit>, request: Request) -> Response {
  members.log_in_by_name(request, database)
}

fn log_out(caller: SignedIn<Text>, request: Request) -> Response {
  members.log_out(request, caller, database)
}

data PasswordChange is Json { old_password: Password, new_password: Password }

fn change_password(caller: SignedIn<Text>, request: Request, change: PasswordChange) -> Response {
  members.new_password(
    request,
    caller,
    change.old_password,
    change.new_password,
    database,
    (_, member) => { member.to_response() },
  )
}

data StaffView is Json { id: Text, name: Text, role: Role }
data StaffList is Json { staff: List<StaffView> }

fn view(member: Member) -> StaffView {
  role = access.role_ranked(member.role) else panic("every member is given a role")
  StaffView { id: member.id, name: member.name, role }
}

fn list(_: Staff<Text>) -> StaffList {
  StaffList { staff: database.members().list().items.map(member => view(member)) }
}

data NewStaff is Json { name: Text, password: Text, role: Role }

fn add(manager: Staff<Text>, request: Request, new: NewStaff) -> Response {
  // One manager can't dismiss another, so they mustn't be able to add one either.
  if new.role is :manager {
    fail error.forbidden("a manager is added when the server starts")
  }

  password = members.hash_password(new.password, database)
  database.write(request, manager, (_, tx) => {
    member = members.add_account(edit tx, new.name, password, database)
    members.set_role(edit tx, member.id, new.role.rank, members.as_staff(manager), database)
    Created(StaffView { id: member.id, name: member.name, role: new.role }).respond()
  })
}

fn dismiss(manager: Staff<Text>, request: Request, id: Str) -> Response {
  database.write(request, manager, (_, tx) => {
    members.remove_account(edit tx, id, members.as_staff(manager), database)
    http.empty(204)
  })
}
