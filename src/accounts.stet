// Signing in and out.
import json { Json }
import server/http { Anyone, NoLimit, Request, Response, SignedIn }
import server/members
import server/verbs { Verbs }
import ./people { Person, Role }
import ./state { database }

pub fn add_routes(edit router: http.Router<Text>) {
  router.read("GET /me", show_me)
  router.write("POST /logout", log_out)

  // This hashes a password, so it gets a longer time limit.
  router.with(members.slow, group => { group.write("POST /login", log_in) })
}

// Adds the editor whom ADMIN_NAME and ADMIN_PASSWORD describe, unless that's been done already.
pub fn add_admin() {
  members.add_admin_from_env_with("ADMIN_NAME", "ADMIN_PASSWORD", database, (draft, admin) => {
    draft.state.people.insert(admin.id, Person { name: admin.name, role: :editor })
  })
}

data PersonView is Json { id: Text, name: Text, role: Role }

fn show_me(caller: SignedIn<Text>) -> PersonView {
  me = database.state().people.get(caller.id) else panic("every account has a person")
  PersonView { id: caller.id, name: me.name, role: me.role }
}

// server/members limits the rate of logins itself.
fn log_in(_: Anyone<NoLimit>, request: Request) -> Response {
  members.log_in_by_name(request, database)
}

fn log_out(caller: SignedIn<Text>, request: Request) -> Response {
  members.log_out(request, caller, database)
}
