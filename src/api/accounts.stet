// The routes for staff accounts. An admin adds and removes them, and nobody joins by themselves.
import error
import json { Json }
import server/account
import server/http { Anyone, NoLimit, Request, Response, SignedIn, Staff }
import server/members
import server/verbs { Verbs }
import /src/access { Role }
import /src/state { database }

pub fn add_routes(edit router: http.Router<Text>) {
  router.write("POST /logout", log_out)
  router.read("GET /staff", list)
  router.write("DELETE /staff/:id", remove)

  // These hash a password, so they get a longer time limit.
  router.with(members.slow, group => {
    group.write("POST /login", log_in)
    group.write("POST /password", change_password)
    group.write("POST /staff", add)
  })
}

// server/members limits the rate of logins itself.
fn log_in(_: Anyone<NoLimit>, request: Request) -> Response {
  login = members.login_in(request, "name")
  members.log_in(request, login, database, (_, member) => http.json_of(200, view_of(member)))
}

fn log_out(caller: SignedIn<Text>, request: Request) -> Response {
  members.log_out(request, caller, database)
}

data PasswordChange is Json { password: account.Password, new_password: account.Password }

fn change_password(caller: SignedIn<Text>, request: Request, change: PasswordChange) -> Response {
  members.new_password(
    request,
    caller,
    change.password,
    change.new_password,
    database,
    (_, member) => { http.json_of(200, view_of(member)) },
  )
}

data StaffView is Json { id: Text, name: Text, role: Role }
data StaffList is Json { staff: List<StaffView> }

fn view_of(member: members.Member) -> StaffView {
  StaffView { id: member.id, name: member.name, role: Role.from_number(member.role) }
}

fn list(_: Staff<Text>) -> StaffList {
  StaffList { staff: database.members().list().items.map(view_of) }
}

data NewStaff is Json { name: Text, password: Text, role: Role }

fn add(admin: Staff<Text>, request: Request, new: NewStaff) -> Response {
  // Admins come only from the settings, so that one who leaves can't have appointed another.
  error.check(new.role is not :admin, "The role must be engineer or officer.", code: "bad_role")
  password = members.hash_password(new.password, database)
  database.write(request, admin, (_, tx) => {
    member = members.add_account(edit tx, new.name, password, database)
    members.set_role(edit tx, member.id, new.role.number, members.as_staff(admin), database)
    http.json_of(201, StaffView { id: member.id, name: member.name, role: new.role })
  })
}

fn remove(admin: Staff<Text>, request: Request, id: Str) -> Response {
  database.write(request, admin, (_, tx) => {
    if tx.members.get(id) is some(member) and member.role >= admin.role {
      fail error.forbidden(why_outranked(admin, member), code: "outranked")
    }

    members.remove_account(edit tx, id, members.as_staff(admin), database)
    http.empty(204)
  })
}

// server/members would refuse these too, but without saying why.
fn why_outranked(admin: Staff<Text>, member: members.Member) -> error.Sentence {
  if member.id == admin.id {
    "You can't remove yourself. Only an admin who is added after you can."
  } else if member.role > admin.role {
    "You can't remove an admin who was added after you."
  } else {
    "It wasn't recorded which of you was added first. A new ADMIN_NAME can remove either."
  }
}
