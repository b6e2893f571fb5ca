import codec
import server/scenarios {
  TestClient, as_user, checkpoint, power_loss, program_is_running, send_sigterm, set_disk_fault,
  start, wait,
}
import ./main
import ./office {
  air, dismiss, hire, log_in, password_of, person_path, refusal, seen, signed_in, with_office,
  with_server,
}

with scenarios

// Restarts the server with these settings.
fn start_with(name: Str, password: Str? = none) {
  start(["ADMIN_NAME={name}", "ADMIN_PASSWORD={password else password_of(name)}"])
}

// Restarts the server, and returns what it logged if it stopped, or none if it serves.
fn try_start(name: Str, password: Str? = none) -> Text? {
  if program_is_running() { send_sigterm() }
  since = checkpoint()
  start_with(name, password)
  if program_is_running() { return none }
  expect since.exit_codes() is [code] and code != 0
  expect since.output() == ""
  since.log_lines().join("\n")
}

// What /people shows, as in "ada active, zed invited". It's sorted here, since the server's order
// depends on its clock.
fn standings(reader: TestClient) -> Text {
  shown = reader.get("/people")
  List
    .filled_by(shown.int_at("people.size"), at => {
      "{shown.text_at("people.{at}.name")} {shown.text_at("people.{at}.standing")}"
    })
    .sorted()
    .join(", ")
}

test "a start that adds an admin dismisses the earlier one, and nobody else" {
  with_office(air, o => {
    zed = office.invite(o.editor, "zed", "editor")
    eve = office.invite(o.editor, "eve", "engraver")
    ed = hire(o.editor, "ed", "editor")
    _ = o.agree(1)
    start_with("bea")
    expect o.editor.get("/me").status() == 401 and o.release_at(2).status() == 401
    expect refusal(log_in("ada")) == "403 shut_out"

    bea = signed_in("bea")
    expect standings(bea)
      == "ada dismissed, bea active, ed active, eno active, eve invited, pia active, zed invited"
    expect o.proofreader.get("{o.score}/history").text_at("items.0.by") == "ada"
    expect ed.post("{o.score}/release", seen(2)).status() == 200
    expect office.join("eve", eve.text_at("code")).status() == 204
    dismiss(bea, "zed")
    expect refusal(office.join("zed", zed.text_at("code"))) == "403 bad_code"
  })
}

test "no request brings a replaced admin back, or dismisses the new one" {
  with_server(() => {
    ada = signed_in("ada").with_header("idempotency-key", "zed")
    expect office.invite(ada, "zed", "editor").status() == 201
    start_with("bea")
    expect office.invite(ada, "zed", "editor").status() == 401

    bea = signed_in("bea")
    expect office.invite(bea, "ada", "editor").status() == 409
    expect bea.delete(person_path(bea, "bea")).status() == 403
    expect standings(bea) == "ada dismissed, bea active, zed invited"
  })
}

// Bea has replaced ada. Eno and pia have joined, eve is invited and zed is dismissed. This checks
// that it's all still so after `restart`, and that bea can then be replaced.
fn expect_nobody_changes(restart: fn()) {
  with_office(air, o => {
    for name in ["eve", "zed"] { _ = office.invite(o.editor, name, "editor") }
    start_with("bea")
    bea = signed_in("bea")
    dismiss(bea, "zed")
    restart()

    others = "eno active, eve invited, pia active, zed dismissed"
    expect standings(bea) == "ada dismissed, bea active, {others}"
    expect o.editor.get("/me").status() == 401 and refusal(log_in("ada")) == "403 shut_out"
    expect office.invite(bea, "eve", "editor").status() == 201
    expect o.engraver.get("/me").text_at("role") == "engraver"
    expect office.invite(o.engraver, "eve", "editor").status() == 403

    start_with("cyd")
    expect standings(signed_in("cyd")) == "ada dismissed, bea dismissed, cyd active, {others}"
  })
}

test "a start with an admin's name, or with none, dismisses nobody and brings nobody back" {
  name = each("ada", "Ada", "bea", "BEA", "")
  password = each(password_of(name), "")
  expect_nobody_changes(() => { expect try_start(name, password) is none })
}

test "a start with another password doesn't reset the admin's" {
  with_server(() => {
    expect try_start("ada", "another password") is none
    expect log_in("ada", "another password").status() == 401
    expect log_in("ada").status() == 200
  })
}

test "a start that can't add its new admin stops, says which setting is wrong, and changes nobody" {
  (name, password, setting) = each(
    ("eno", "a long password", "ADMIN_NAME"),
    ("Eno", "a long password", "ADMIN_NAME"),
    ("eve", "a long password", "ADMIN_NAME"),
    ("zed", "a long password", "ADMIN_NAME"),
    ("cyd ", "a long password", "ADMIN_NAME"),
    ("  ", "a long password", "ADMIN_NAME"),
    ("x".repeat(65), "a long password", "ADMIN_NAME"),
    ("eno", "short", "ADMIN_NAME"),
    ("cyd", "short", "ADMIN_PASSWORD"),
    ("cyd", "", "ADMIN_PASSWORD"),
    ("cyd", "password", "ADMIN_PASSWORD"),
  )
  expect_nobody_changes(() => {
    since = checkpoint()
    message = try_start(name, password) else panic("it serves")
    expect since.exit_codes().last() == 2
    expect ["ADMIN_NAME", "ADMIN_PASSWORD"].all(it => message.contains(it) == (it == setting))
    expect try_start("", "") is none
  })
}

// What has to hold of any start with a name that no admin has had, when `ada` is in charge. Either
// it stops and changes nobody, or these very settings log in as the only admin. Returns what it
// logged if it stopped.
fn expect_replaced_or_stopped(ada: TestClient, name: [u8], password: [u8]) -> Text? {
  before = standings(ada)
  message = try_start(system.decode_file_name(name), system.decode_file_name(password))
  if message is none {
    typed_name = name.utf8() else panic("it serves, but a login can't send that name")
    typed_password = password.utf8() else panic("it serves, but a login can't send that password")
    successor = as_user("successor").with_login(log_in(typed_name, typed_password))
    expect successor.get("/me").text_at("name") == typed_name
    expect office.invite(successor, "zed", "editor").status() == 201
    expect ada.get("/me").status() == 401
  } else {
    expect try_start("", "") is none
    expect standings(ada) == before
    expect office.invite(ada, "zed", "editor").status() == 201
  }

  message
}

// Names are built from these, so that they're often taken, malformed or near the limit on size.
const name_pieces: List<Text> = [
  "Eno",
  "eve",
  "tim",
  "Jose\u{301}",
  "@example.com",
  "abcdefghijklmnopqrstuvwxyz012345",
  " ",
  ".",
  "/",
  "\n",
  "\u{200d}",
]

// Ada is the admin, eno has joined, eve is invited and tim is dismissed.
fn with_everyone(scene: fn(TestClient)) {
  with_server(() => {
    ada = signed_in("ada")
    _ = hire(ada, "eno", "engraver")
    _ = office.invite(ada, "eve", "editor")
    _ = office.invite(ada, "tim", "proofreader")
    dismiss(ada, "tim")
    scene(ada)
  })
}

test "whatever its new name is, a start replaces the admin, or stops and blames ADMIN_NAME" {
  set_time_limit(120s)
  name = "{each(name_pieces)}{each(name_pieces + [""])}"
  with_everyone(ada => {
    message = expect_replaced_or_stopped(ada, name, "a long password") else return
    expect message.contains("ADMIN_NAME") and not message.contains("ADMIN_PASSWORD")
    expect not message.contains("a long password")

    // It had a reason to stop: nobody new could be invited by that name either.
    size = ada.get("/people").int_at("people.size")
    _ = office.invite(ada, name, "editor")
    expect ada.get("/people").int_at("people.size") == size
  })
}

test "whatever its password is, a start replaces the admin, or stops and blames ADMIN_PASSWORD" {
  (password, is_good) = each(
    ("8 chars.", true),
    (" in spaces ", true),
    ("cafe\u{301} au lait", true),
    ("x".repeat(4096), true),
    ("7 chars", false),
    ("iloveyou", false),
    ("\t".repeat(8), false),
    ("from Windows\r", false),
    ("x".repeat(4097), false),
  )
  with_everyone(ada => {
    message = expect_replaced_or_stopped(ada, "cyd", password)
    expect (message is none) == is_good
    if message is some(text) {
      expect text.contains("ADMIN_PASSWORD") and not text.contains("ADMIN_NAME")
      expect not text.contains(password)
    }
  })
}

// In hex: Latin-1, a character that's cut short, an overlong one, a surrogate, one past the end of
// Unicode, U+FFFD, and the characters at each end of those that Stet uses for bad bytes.
const odd_bytes: List<Text> = [
  "80",
  "e9",
  "ff",
  "e282",
  "c1a1",
  "eda080",
  "f4908080",
  "efbfbd",
  "f48fb9bf",
  "f48fba80",
  "f48fbbbf",
  "f48fbc80",
]

fn expect_any_bytes_are_safe(bytes: [u8], in_password: Bool) {
  (setting, odd) =
    (if in_password { "ADMIN_PASSWORD" } else { "ADMIN_NAME" }, concat(["José van ", bytes]))
  with_everyone(ada => {
    message = if in_password {
      expect_replaced_or_stopped(ada, "cyd", odd)
    } else {
      expect_replaced_or_stopped(ada, odd, "a long password")
    }

    if message is some(text) { expect text.contains(setting) }
    if odd.utf8() is none { expect message?.contains("UTF-8") == true }
  })
}

test "an admin is replaced only by one who can log in with the bytes that were set" {
  expect_any_bytes_are_safe(
    codec.from_hex(each(odd_bytes)) else panic("it's hex"),
    each(false, true),
  )
}

// An environment variable can't hold a 0.
type SettingByte = u8 where it != 0

test "a start with any bytes in a setting leaves an admin who can log in" (
  bytes: List<SettingByte>,
  in_password: Bool,
) {
  expect_any_bytes_are_safe(bytes.map(byte => u8(byte)), in_password)
}

test "a start that can't save its new admin stops" {
  with_everyone(ada => {
    send_sigterm()
    set_disk_fault(:full)
    expect try_start("cyd") is not none

    // Old settings don't need to save anything.
    expect try_start("ada", "") is none
    set_disk_fault(:ok)
    expect try_start("", "") is none
    expect expect_replaced_or_stopped(ada, "cyd", "cyd password") is none
  })
}

test "a first start stops too if it can't add its admin" {
  (name, password, setting) =
    each(("ada ", "a long password", "ADMIN_NAME"), ("ada", "short", "ADMIN_PASSWORD"))
  scenarios.run(main.main, autostart: false, () => {
    expect try_start(name, password)?.contains("{setting}:") == true
    expect try_start("", "") is none
    start_with("ada")
    expect standings(signed_in("ada")) == "ada active"
  })
}

test "a start serves with any name that logs in as a past or present admin, whatever the password" {
  with_server(() => {
    for name in ["bea", "cyd@example.com", "José"] {
      expect try_start(name, "a long password") is none
    }

    jose = as_user("jose").with_login(log_in("José", "a long password"))
    for name in [" Bea\n", "b\u{200d}ea", "Cyd@Example.com", "JOSE\u{301}"] {
      expect log_in(name, "a long password").status() is 200 | 403
      for password in ["", "short", "another password"] { expect try_start(name, password) is none }
    }

    expect standings(jose) == "José active, ada dismissed, bea dismissed, cyd@example.com dismissed"
  })
}

test "an admin who replaced another is replaced in turn" {
  with_server(() => {
    for name in ["bea", "cyd", "bea"] { start_with(name) }
    cyd = signed_in("cyd")
    expect standings(cyd) == "ada dismissed, bea dismissed, cyd active"
    expect office.invite(cyd, "zed", "editor").status() == 201
  })
}

// Tries many faults, or just those in `replay`.
fn expect_one_admin_after_faults(replay: Str = "") {
  with_server(() => {
    ada = signed_in("ada")
    pia = hire(ada, "pia", "proofreader")
    simulate(replay: replay, () => {
      start_with("bea")
      expect ada.get("/me").end is not :status(200)

      // Otherwise the start after a crash could finish a replacement that was half done.
      start_with("", "")
    })

    // A store that started on a full disk is read-only until it notices that there's room.
    wait(1m)
    shown = standings(pia)
    if shown == "ada active, pia active" {
      expect office.invite(ada, "zed", "editor").status() == 201
    } else {
      expect shown == "ada dismissed, bea active, pia active"
      expect ada.get("/me").status() == 401
      expect office.invite(signed_in("bea"), "zed", "editor").status() == 201
    }

    power_loss()
    start([])
    expect standings(pia) == "{shown}, zed invited"

    start_with("bea")
    expect refusal(log_in("ada")) == "403 shut_out" and log_in("bea").status() == 200
  })
}

test "whatever fails as an admin is replaced, just one of the two can work" {
  set_time_limit(120s)
  expect_one_admin_after_faults()
}

test "a replacement that meets a full disk and then a crash leaves a working admin" {
  expect_one_admin_after_faults("disk_full(write, 1), crash(Disk.write_at, 1)")
}
