// Adding the first admin, and replacing one. Only a start does that, by its settings.
import error
import settings
import system { Setting }
import server/account
import server/members
import server/saved_state { Draft, Tx }
import ./people { Person }
import ./state { database }

// The admin's rank in server/members, which lets them use the routes that take a `Staff`.
pub const admin_rank = 1

// This is server/members' limit, which it doesn't export (`stet doc members.Names`).
const max_name_bytes = 64

// Adds the editor whom ADMIN_NAME and ADMIN_PASSWORD describe, unless there's no name or it's that
// of an admin, past or present. The same change dismisses every earlier admin, so both happen or
// neither does. If neither does, this fails, and the server mustn't start.
pub fn add_admin() {
  name = settings.text("ADMIN_NAME") else ""
  match who_has(name) {
    :newcomer => {
      // The library only logs a warning when it can't add an admin, and doesn't tell its caller. So
      // this looks for a wrong setting first, and afterward for anything else, such as a full disk.
      check_new_name(name)
      check_new_password()
      add_from_settings()
      if not is_admin(name) {
        fail error.other("the admin in ADMIN_NAME couldn't be saved, so the server won't start")
      }
    }

    // This adds nobody. It logs a hint if there are no accounts, or if that admin was replaced.
    :nobody | :admin => add_from_settings()

    // The library would garble the name again, and take it for a new one.
    :garbled_admin => {}
  }
}

// Stet reads a setting as text, with private-use characters in place of any bytes that aren't
// UTF-8, and in place of those same characters. The library would save that text, which in either
// case isn't what was typed, and so isn't what a login sends.
type Spelling = as_typed | not_utf8 | garbled(typed: Text)

fn spelling_of(name: Setting) -> Spelling {
  typed = name.exact_bytes().utf8() else return :not_utf8
  if typed == name { :as_typed } else { :garbled(typed) }
}

// Whom ADMIN_NAME stands for. An earlier build could save an admin's name with those private-use
// characters, and a setting that has them is that `garbled_admin`.
type Named = nobody | admin | garbled_admin | newcomer

fn who_has(name: Setting) -> Named {
  if name.is_empty() { return :nobody }
  if spelling_of(name) is :garbled(typed) and is_admin(typed) { return :garbled_admin }
  if is_admin(name) { :admin } else { :newcomer }
}

// Whether they've been dismissed or not. This compares names as a login does.
fn is_admin(name: Str) -> Bool { database.members().by_name(name)?.role == admin_rank }

// Fails with the reason, unless the library would accept this name and a login could send it.
fn check_new_name(name: Setting) {
  match spelling_of(name) {
    :as_typed => {}
    :not_utf8 => fail bad_name("it isn't UTF-8")
    :garbled(_) => fail bad_name("it has a private-use character that a setting can't hold")
  }

  if database.members().by_name(name) is not none {
    fail bad_name("someone who isn't an admin has had it, or been invited by it")
  }

  if not account.is_visible_name(name) {
    fail bad_name("it has an invisible character, or a space at one end")
  }

  if name.size > max_name_bytes { fail bad_name("it's longer than {max_name_bytes} bytes") }
  if name.has('/') or name is "." | ".." {
    fail bad_name("it has a slash, or is just one or two dots")
  }
}

fn bad_name(reason: LogLine) -> settings.Invalid { settings.invalid("ADMIN_NAME", reason) }

// Fails with the reason, unless the library would accept ADMIN_PASSWORD. Nothing there only checks
// a password, so these two calls are made for their failures, and their results aren't needed.
fn check_new_password() {
  // Parsing fails if it isn't UTF-8, which hashing would blame on a control character.
  _ = settings.parsed("ADMIN_PASSWORD", _ => some(true), "UTF-8")

  // Hashing fails if it breaks a rule, as by being too short or too common.
  _ = account.hash_env_password("ADMIN_PASSWORD", account.PasswordRules {})
}

fn add_from_settings() {
  members.add_admin_from_env_with(
    "ADMIN_NAME",
    "ADMIN_PASSWORD",
    database,
    role: admin_rank,
    (Draft { state, tx }, admin) => {
      state.people.insert(admin.id, Person { name: admin.name, role: :editor })
      dismiss_other_admins(edit tx, admin.id)
    },
  )
}

// No admin outranks another, so this acts on the authority of whoever started the server.
fn dismiss_other_admins(edit tx: Tx, successor: Str) {
  claim before members.disable(_, id) { id != successor }
  claim before members.disable(_, id) {
    (old tx).members.list().items.any(member => member.id == id and member.role == admin_rank)
  }

  claim if succeeds {
    every member in (old tx).members.list().items {
      member.role != admin_rank
        or member.id == successor
        or members.disable(id: member.id) returned _
    }
  }

  accounts = tx.members.list().items
  for member in accounts {
    if member.role == admin_rank and member.id != successor {
      members.disable(edit tx, member.id, members.allowed_by_app(), database)
    }
  }
}
