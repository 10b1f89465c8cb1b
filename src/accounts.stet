// Logging in, and the admin's routes for adding and removing engineers. Nobody can sign up alone.
import error
import json { Json }
import server/account
import server/http { Anyone, Created, NoLimit, Request, Response, SignedIn, Staff }
import server/members
import server/verbs { Verbs }
import ./names { Name }
import ./state { database, Engineer }

pub fn add_routes(edit router: http.Router<Text>) {
  router.write("POST /logout", log_out)
  router.read("GET /engineers", list_engineers)
  router.write("DELETE /engineers/:id", remove_engineer)

  // These hash a password, so they get a longer time limit.
  router.with(members.slow, group => {
    group.write("POST /login", log_in)
    group.write("POST /password", change_password)
    group.write("POST /engineers", add_engineer)
  })
}

// server/members slows down a guesser itself.
fn log_in(_: Anyone<NoLimit>, request: Request) -> Response {
  members.log_in_by_name(request, database)
}

fn log_out(caller: SignedIn<Text>, request: Request) -> Response {
  members.log_out(request, caller, database)
}

data PasswordChange is Json { password: account.Password, new_password: account.Password }

fn change_password(caller: SignedIn<Text>, request: Request, change: PasswordChange) -> Response {
  members.new_password(
    request,
    caller,
    change.password,
    change.new_password,
    database,
    (_, member) => member.to_response(),
  )
}

data NewEngineer is Json { name: Text, password: Text, district: Name }
data EngineerView is Json { id: Text, name: Text, district: Text }
data EngineerList is Json { engineers: List<EngineerView> }

fn add_engineer(admin: Staff<Text>, request: Request, new: NewEngineer) -> Response {
  password = members.hash_password(new.password, database)
  database.write(request, admin, (state, tx) => {
    member = members.add_account(edit tx, new.name, password, database)
    state.engineers.insert(member.id, Engineer { district: new.district })
    Created(EngineerView { id: member.id, name: member.name, district: new.district }).respond()
  })
}

fn list_engineers(_: Staff<Text>, request: Request) -> EngineerList {
  accounts = database.members()
  database.read(request, state => {
    engineers = accounts.list().items.filter_map(member => {
      EngineerView { id: member.id, name: member.name, district: try state.district_of(member.id) }
    })

    EngineerList { engineers }
  })
}

// What the engineer uploaded belongs to their district, so it stays.
fn remove_engineer(admin: Staff<Text>, request: Request, id: Str) -> Response {
  database.write(request, admin, (state, tx) => {
    claim if succeeds { state.engineers.row(id) is none }

    _ = error.found(state.engineers.get(id))
    members.remove_account(edit tx, id, members.as_staff(admin), database)
    state.engineers.remove(id)
    http.empty(204)
  })
}
