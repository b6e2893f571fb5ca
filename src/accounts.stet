// Who works here, and signing in. Nobody joins by themselves: the admin invites each person to a
// role, and hands them a code with which they choose their own password.
import error
import json { Json }
import settings
import system
import server/account
import server/auth
import server/http { Anyone, Created, NoLimit, Reply, Request, Response, SignedIn, Staff }
import server/members
import server/password_reset
import server/saved_state { Draft, Tx }
import server/verbs { Verbs }
import ./people { Person, Role }
import ./state { database, State }

// The admin's rank in server/members, which lets them use the routes that take a `Staff`.
pub const admin_rank = 1

pub fn add_routes(edit router: http.Router<Text>) {
  router.read("GET /me", show_me)
  router.write("POST /logout", log_out)
  router.read("GET /people", list)
  router.write("POST /people", invite)
  router.write("DELETE /people/:id", dismiss)

  // These hash a password, so they get a longer time limit.
  router.with(members.slow, group => {
    group.write("POST /join", join)
    group.write("POST /login", log_in)
    group.write("POST /me/password", change_password)
  })
}

// Adds the editor whom ADMIN_NAME and ADMIN_PASSWORD describe, unless there's no name or it's that
// of an admin, past or present. The same change dismisses every earlier admin, so both happen or
// neither does. If neither does, this fails, and the server mustn't start.
pub fn add_admin() {
  name = settings.text("ADMIN_NAME") else ""

  // An earlier build could add an admin with a garbled name. If that's what was set, the library
  // would garble it again, and take it for a new one.
  if name.exact_bytes().utf8() is some(typed) and typed != name and is_admin(typed) { return }

  is_new = not name.is_empty() and not is_admin(name)
  if is_new { check_new_admin(name) }
  members.add_admin_from_env_with(
    "ADMIN_NAME",
    "ADMIN_PASSWORD",
    database,
    role: admin_rank,
    (Draft { state, tx }, admin) => {
      state.people.insert(admin.id, Person { name: admin.name, role: :editor })
      dismiss_other_admins(edit tx, admin.id)
    },
  )

  // The library only logs a warning when it can't add an admin, as on a full disk.
  if is_new and not is_admin(name) {
    fail error.other("the admin in ADMIN_NAME couldn't be saved, so the server won't start")
  }
}

// Whether they've been dismissed or not. This compares names as a login does.
fn is_admin(name: Str) -> Bool { database.members().by_name(name)?.role == admin_rank }

// Fails unless these settings could be added and then log in. It says which is wrong and why, which
// the library doesn't tell its caller.
fn check_new_admin(name: system.Setting) {
  // A setting's text has private-use characters in place of bytes that aren't UTF-8, and in place
  // of those same characters. The library would save that text, which isn't what a login sends.
  typed = name.exact_bytes().utf8() else fail settings.invalid("ADMIN_NAME", "it isn't UTF-8")
  if typed != name {
    fail settings.invalid("ADMIN_NAME", "it has a private-use character that a setting can't hold")
  }

  if database.members().by_name(name) is not none {
    fail settings.invalid(
      "ADMIN_NAME",
      "someone who isn't an admin has had it, or been invited by it",
    )
  }

  if not account.is_visible_name(name) {
    fail settings.invalid("ADMIN_NAME", "it has an invisible character, or a space at one end")
  }

  if name.size > 64 {
    fail settings.invalid("ADMIN_NAME", "it's longer than 64 bytes")
  }

  if name.has('/') or name is "." | ".." {
    fail settings.invalid("ADMIN_NAME", "it has a slash, or is just one or two dots")
  }

  // The first fails if it isn't UTF-8, which the second would blame on a control character.
  _ = settings.parsed("ADMIN_PASSWORD", _ => some(true), "UTF-8")
  _ = account.hash_env_password("ADMIN_PASSWORD", account.PasswordRules {})
}

// No admin outranks another, so this acts on the authority of whoever started the server.
fn dismiss_other_admins(edit tx: Tx, successor: Str) {
  claim before members.disable(_, id) { id != successor }
  claim before members.disable(_, id) {
    (old tx).members.list().items.any(member => member.id == id and member.role == admin_rank)
  }

  claim if succeeds {
    every member in (old tx).members.list().items {
      member.role != admin_rank
        or member.id == successor
        or members.disable(id: member.id) returned _
    }
  }

  accounts = tx.members.list().items
  for member in accounts {
    if member.role == admin_rank and member.id != successor {
      members.disable(edit tx, member.id, members.allowed_by_app(), database)
    }
  }
}

type Standing = invited | active | dismissed
data PersonView is Json { id: Text, name: Text, role: Role, standing: Standing }
data People is Json { people: List<PersonView> }

fn view(state: State, member: members.Member) -> PersonView {
  person = state.person(member.id)
  standing: Standing = if member.disabled {
    :dismissed
  } else if member.invited {
    :invited
  } else {
    :active
  }

  PersonView { id: member.id, name: person.name, role: person.role, standing }
}

fn show_me(caller: SignedIn<Text>) -> PersonView {
  me = database.members().get(caller.id) else panic("an account is never removed")
  view(database.state(), me)
}

fn list(_: SignedIn<Text>, request: Request) -> People {
  // The accounts are read first, so that the State has a person for each of them.
  accounts = database.members().list().items
  database.read(request, state => People { people: accounts.map(member => view(state, member)) })
}

data Invitation is Json { name: Text, role: Role }

// Inviting someone again, before they've joined, gives them a new code.
fn invite(admin: Staff<Text>, request: Request, invitation: Invitation) -> Response {
  code = auth.new_token()
  response = database.write(request, admin, (state, tx) => {
    permission = members.as_staff(admin)
    member = password_reset.invite_by_hand(edit tx, invitation.name, code, permission, database)
    if state.people.get(member.id) is some(person) {
      if person.role != invitation.role {
        fail error.conflict("that name was invited to another role", code: "taken")
      }
    } else {
      state.people.insert(member.id, Person { name: member.name, role: invitation.role })
    }

    Created(view(state, member)).respond()
  })

  response.with_token("code", code)
}

fn dismiss(admin: Staff<Text>, request: Request, id: Str) -> Response {
  database.write(request, admin, (_, tx) => {
    members.disable(edit tx, id, members.as_staff(admin), database)
    http.empty(204)
  })
}

data Joining is Json { code: Text, password: account.Password }

// server/members and server/password_reset limit the rate of these two themselves.
fn join(_: Anyone<NoLimit>, request: Request, joining: Joining) -> Response {
  password_reset.finish(
    request,
    joining.code,
    joining.password,
    database,
    (_, _) => http.empty(204),
  )
}

fn log_in(_: Anyone<NoLimit>, request: Request) -> Response {
  members.log_in(request, members.login_in(request, "name"), database, (draft, member) => {
    http.json_of(200, view(draft.state, member))
  })
}

fn log_out(caller: SignedIn<Text>, request: Request) -> Response {
  members.log_out(request, caller, database)
}

data NewPassword is Json { old_password: account.Password, password: account.Password }

// This ends all of the caller's sessions, and the response has a new token.
fn change_password(caller: SignedIn<Text>, request: Request, new: NewPassword) -> Response {
  members.new_password(
    request,
    caller,
    new.old_password,
    new.password,
    database,
    (draft, member) => { http.json_of(200, view(draft.state, member)) },
  )
}
