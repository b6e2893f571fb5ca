import server/scenarios { anonymous, kill, start }
import ./office { signed_in, with_server }

with scenarios

test "the admin signs in as an editor, and stays signed in until they log out" {
  with_server(() => {
    expect anonymous().get("/me").status() == 401
    expect anonymous().post("/login", `{"name":"ada","password":"a wrong guess"}`).status() == 401
    ada = signed_in("ada")
    kill()
    start([])
    expect ada.get("/me").text_at("role") == "editor"
    expect ada.post("/logout", "").status() == 204
    expect ada.get("/me").status() == 401
  })
}
