// Who works here, and signing in. Nobody joins by themselves: the admin invites each person to a
// role, and hands them a code with which they choose their own password. admins.stet adds the
// admin.
import error
import json { Json }
import server/account
import server/auth
import server/http { Anyone, Created, NoLimit, Reply, Request, Response, SignedIn, Staff }
import server/members
import server/password_reset
import server/verbs { Verbs }
import ./people { Person, Role }
import ./state { database, State }

pub fn add_routes(edit router: http.Router<Text>) {
  router.read("GET /me", show_me)
  router.write("POST /logout", log_out)
  router.read("GET /people", list)
  router.write("POST /people", invite)
  router.write("DELETE /people/:id", dismiss)

  // These hash a password, so they get a longer time limit.
  router.with(members.slow, group => {
    group.write("POST /join", join)
    group.write("POST /login", log_in)
    group.write("POST /me/password", change_password)
  })
}

type Standing = invited | active | dismissed
data PersonView is Json { id: Text, name: Text, role: Role, standing: Standing }
data People is Json { people: List<PersonView> }

fn view(state: State, member: members.Member) -> PersonView {
  person = state.person(member.id)
  standing: Standing = if member.disabled {
    :dismissed
  } else if member.invited {
    :invited
  } else {
    :active
  }

  PersonView { id: member.id, name: person.name, role: person.role, standing }
}

fn show_me(caller: SignedIn<Text>) -> PersonView {
  me = database.members().get(caller.id) else panic("an account is never removed")
  view(database.state(), me)
}

fn list(_: SignedIn<Text>, request: Request) -> People {
  // The accounts are read first, so that the State has a person for each of them.
  accounts = database.members().list().items
  database.read(request, state => People { people: accounts.map(member => view(state, member)) })
}

data Invitation is Json { name: Text, role: Role }

// Inviting someone again, before they've joined, gives them a new code.
fn invite(admin: Staff<Text>, request: Request, invitation: Invitation) -> Response {
  code = auth.new_token()
  response = database.write(request, admin, (state, tx) => {
    permission = members.as_staff(admin)
    member = password_reset.invite_by_hand(edit tx, invitation.name, code, permission, database)
    if state.people.get(member.id) is some(person) {
      if person.role != invitation.role {
        fail error.conflict("that name was invited to another role", code: "taken")
      }
    } else {
      state.people.insert(member.id, Person { name: member.name, role: invitation.role })
    }

    Created(view(state, member)).respond()
  })

  response.with_token("code", code)
}

fn dismiss(admin: Staff<Text>, request: Request, id: Str) -> Response {
  database.write(request, admin, (_, tx) => {
    members.disable(edit tx, id, members.as_staff(admin), database)
    http.empty(204)
  })
}

data Joining is Json { code: Text, password: account.Password }

// server/members and server/password_reset limit the rate of these two themselves.
fn join(_: Anyone<NoLimit>, request: Request, joining: Joining) -> Response {
  password_reset.finish(
    request,
    joining.code,
    joining.password,
    database,
    (_, _) => http.empty(204),
  )
}

fn log_in(_: Anyone<NoLimit>, request: Request) -> Response {
  members.log_in(request, members.login_in(request, "name"), database, (draft, member) => {
    http.json_of(200, view(draft.state, member))
  })
}

fn log_out(caller: SignedIn<Text>, request: Request) -> Response {
  members.log_out(request, caller, database)
}

data NewPassword is Json { old_password: account.Password, password: account.Password }

// This ends all of the caller's sessions, and the response has a new token.
fn change_password(caller: SignedIn<Text>, request: Request, new: NewPassword) -> Response {
  members.new_password(
    request,
    caller,
    new.old_password,
    new.password,
    database,
    (draft, member) => { http.json_of(200, view(draft.state, member)) },
  )
}
