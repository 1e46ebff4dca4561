// Logging in, and the admin's routes for adding staff and giving them roles. Nobody signs up.
import error
import json { Json }
import server/account
import server/http { Anyone, Created, NoLimit, Reply, Request, Response, SignedIn, Staff }
import server/members
import server/verbs { Verbs }
import ./state { database, Role }

pub fn add_routes(edit router: http.Router<Text>) {
  router.write("POST /logout", log_out)
  router.read("GET /staff", list_staff)
  router.write("PUT /staff/:id/roles", set_roles)
  router.write("DELETE /staff/:id", remove_staff)

  // These hash a password, so they get a longer time limit.
  router.with(members.slow, group => {
    group.write("POST /login", log_in)
    group.write("PUT /password", change_password)
    group.write("POST /staff", add_staff)
  })
}

// server/members limits this route itself.
fn log_in(_: Anyone<NoLimit>, request: Request) -> Response {
  members.log_in_by_name(request, database)
}

fn log_out(caller: SignedIn<Text>, request: Request) -> Response {
  members.log_out(request, caller, database)
}

data NewPassword is Json { old_password: account.Password, new_password: account.Password }

fn change_password(caller: SignedIn<Text>, request: Request, sent: NewPassword) -> Response {
  members.new_password(request, caller, sent.old_password, sent.new_password, database, (_, _) => {
    http.json(200, json.object().finish())
  })
}

data Person is Json { id: Text, name: Text, roles: List<Role> }
data People is Json { staff: List<Person> }

fn list_staff(_: Staff<Text>, request: Request) -> People {
  everyone = database.members().list().items
  database.read(request, state => People {
    staff: everyone.map(it => Person { id: it.id, name: it.name, roles: state.roles_of(it.id) }),
  })
}

data NewPerson is Json { name: Text, password: Text, roles: List<Role> }

fn add_staff(admin: Staff<Text>, request: Request, new: NewPerson) -> Response {
  password = members.hash_password(new.password, database)
  database.write(request, admin, (state, tx) => {
    member = members.add_account(edit tx, new.name, password, database)
    roles = each_once(new.roles)
    state.roles.put(member.id, roles)
    Created(Person { id: member.id, name: member.name, roles }).respond()
  })
}

data NewRoles is Json { roles: List<Role> }

fn set_roles(admin: Staff<Text>, request: Request, id: Str, new: NewRoles) -> Response {
  database.write(request, admin, (state, tx) => {
    member = error.found(tx.members.get(id))
    roles = each_once(new.roles)
    state.roles.put(id, roles)
    tx.withhold_stored_responses(id)
    http.json_of(200, Person { id, name: member.name, roles })
  })
}

fn remove_staff(admin: Staff<Text>, request: Request, id: Str) -> Response {
  permission = members.as_staff(admin)
  database.write(request, admin, (state, tx) => {
    members.remove_account(edit tx, id, permission, database)
    state.roles.remove(id)
    http.empty(204)
  })
}

fn each_once(roles: [Role]) -> List<Role> { Role.all.filter(role => roles.has(role)) }
