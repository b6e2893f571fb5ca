import tasks
import server/scenarios { TestClient, anonymous, as_user, kill, start, wait }
import ./office { hire, password_of, person_path, refusal, signed_in, with_office, with_server }

with scenarios

test "the admin signs in as an editor, and stays signed in until they log out" {
  with_server(() => {
    expect anonymous().get("/me").status() == 401
    expect office.log_in("ada", "a wrong guess").status() == 401
    ada = signed_in("ada")
    kill()
    start([])
    expect ada.get("/me").text_at("role") == "editor"
    expect ada.post("/logout", "").status() == 204
    expect ada.get("/me").status() == 401
  })
}

test "a login can be sent as a form" {
  with_server(() => {
    reply = anonymous().post("/login", "name=ada&password=ada+password", :form)
    expect as_user("ada").with_login(reply).get("/me").text_at("name") == "ada"
    expect anonymous().post("/login", "name=ada&password=a+wrong+guess", :form).status() == 401
  })
}

test "an invitation works once, and gives the role that the admin chose" {
  with_server(() => {
    ada = signed_in("ada")
    code = office.invite(ada, "eno", "engraver").text_at("code")
    expect ada.get("/people").text_at("people.1.standing") == "invited"
    expect office.join("eno", "a guess").status() == 403
    expect office.join("eno", code).status() == 204
    expect office.join("thief", code).status() >= 400
    expect signed_in("eno").get("/me").text_at("role") == "engraver"
    expect office.invite(ada, "Eno", "engraver").status() == 409
  })
}

test "when two people race to use an invitation, only the winner's password works" {
  with_server(() => {
    code = office.invite(signed_in("ada"), "eno", "engraver").text_at("code")
    names = ["eno", "thief"]
    replies = simulate(only: [], () => tasks.map_index(2, i => office.join(names[i], code)))
    expect replies.map(reply => reply.status()).sorted() == [204, 403]
    for i, name in names {
      login = office.log_in("eno", password_of(name))
      expect login.status() == if replies[i].status() == 204 { 200 } else { 401 }
    }
  })
}

test "an invitation lasts for a week" {
  with_server(() => {
    ada = signed_in("ada")
    prompt = office.invite(ada, "eno", "engraver").text_at("code")
    late = office.invite(ada, "eve", "engraver").text_at("code")
    wait(167h)
    expect office.join("eno", prompt).status() == 204
    wait(2h)
    expect office.join("eve", late).status() == 403
  })
}

test "a lost invitation can be replaced, but not with another role" {
  with_server(() => {
    ada = signed_in("ada")
    lost = office.invite(ada, "eno", "engraver").text_at("code")
    expect office.invite(ada, "eno", "proofreader").status() == 409
    code = office.invite(ada, "eno", "engraver").text_at("code")
    expect office.join("eno", lost).status() == 403
    expect office.join("eno", code).status() == 204
  })
}

test "only the admin invites and dismisses" {
  with_server(() => {
    ada = signed_in("ada")
    someone = hire(ada, "bo", each("proofreader", "engraver", "editor"))
    expect office.invite(someone, "twin", "proofreader").status() == 403
    expect someone.delete(person_path(ada, "ada")).status() == 403
  })
}

test "someone who is dismissed can't get back in" {
  with_server(() => {
    ada = signed_in("ada")
    pia = hire(ada, "pia", "proofreader")
    expect person_path(ada, "pia") == "/people/{pia.get("/me").text_at("id")}"
    office.dismiss(ada, "pia")
    expect pia.get("/me").status() == 401
    expect office.log_in("pia").status() == 403
    expect ada.get("/people").text_at("people.1.standing") == "dismissed"

    invited = office.invite(ada, "eno", "engraver")
    expect person_path(ada, "eno") == "/people/{invited.text_at("id")}"
    office.dismiss(ada, "eno")
    expect office.join("eno", invited.text_at("code")).status() == 403
    expect office.invite(ada, "eno", "engraver").status() == 409

    expect ada.delete(person_path(ada, "ada")).status() == 403
    expect ada.delete("/people/nobody").status() == 404
  })
}

test "a login that races a dismissal leaves no way in" {
  with_office(o => {
    pia = person_path(o.editor, "pia")
    replies = simulate(only: [], () => tasks.map_index(2, i => if i == 0 {
      office.log_in("pia")
    } else {
      o.editor.delete(pia)
    }))

    expect replies[1].status() == 204
    if replies[0].status() == 200 {
      expect as_user("pia").with_login(replies[0]).get("/me").status() == 401
    } else {
      expect replies[0].status() == 403
    }
  })
}

test "the work of someone who is dismissed stands, under their name" {
  with_office(o => {
    for part in 1..=3 { _ = o.agree(part) }
    office.dismiss(o.editor, "pia")
    expect o.release().text_at("parts.0.agreed.by") == "pia"
    expect o.editor.get("{o.score}/history").text_at("items.1.by") == "pia"
  })
}

test "a new password ends the old sessions" {
  with_server(() => {
    ada = signed_in("ada")
    changed = ada.post("/me/password", `{"old_password":"ada password","password":"a better one"}`)
    expect ada.get("/me").status() == 401
    expect as_user("ada").with_login(changed).get("/me").status() == 200
  })
}

test "a change of password needs the old one and a good new one, or it ends no session" {
  with_office(o => {
    for (body, outcome) in [
      (`{"old_password":"a wrong guess","password":"a better one"}`, "403 bad_password"),
      (`{"old_password":"pia password","password":"short"}`, "400 bad_password"),
    ] {
      expect refusal(o.proofreader.post("/me/password", body)) == outcome
      expect o.proofreader.get("/me").status() == 200
    }
  })
}

test "each person keeps their latest 20 tokens" {
  with_office(o => {
    var sessions: List<TestClient> = [o.engraver]
    for _ in 0..19 { sessions.push(signed_in("eno")) }
    for session in sessions { expect session.get("/me").status() == 200 }

    sessions.push(signed_in("eno"))
    for at, session in sessions {
      expect session.get("/me").status() == if at == 0 { 401 } else { 200 }
    }
  })
}
