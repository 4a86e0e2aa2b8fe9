// Adding accounts, and replacing their tokens.
import server/scenarios { anonymous }
import ../access { Role }
import ../main { with_server }
import ./api { add_account, admin, with_token }

with main

test "only an admin adds accounts" {
  with_server(() => {
    body = `{"name": "eve", "role": "admin"}`
    expect anonymous().post("/accounts", body).status() == 401
    for role in Role.all {
      status = add_account(role.name, role).post("/accounts", body).status()
      expect status == if role == :admin { 201 } else { 403 }
    }
  })
}

test "a new token ends the last one" {
  with_server(() => {
    ann = add_account("ann", :arranger)
    expect ann.get("/accounts").status() == 403
    expect admin().get("/accounts").json_at("items.1") == `{"id":2,"name":"ann","role":"arranger"}`
    expect ann.post("/accounts/2/token", "").status() == 403

    renewed = with_token("ann", admin().post("/accounts/2/token", "").text_at("token"))
    expect ann.get("/arrangements").status() == 401 and renewed.get("/arrangements").status() == 200
  })
}

test "the first admin's token is a setting, so it can't be replaced by a request" {
  with_server(() => {
    refused = add_account("bo", :admin).post("/accounts/1/token", "")
    expect refused.status() == 409 and refused.text_at("code") == "token_is_a_setting"
    expect admin().get("/accounts").status() == 200
  })
}

test "no account has two tokens that work" {
  with_server(() => {
    for at, client in [admin()] + Role.all.map(role => add_account(role.name, role)) {
      is_replaced = admin().post("/accounts/{at + 1}/token", "").status() == 201
      expect client.get("/arrangements").status() == if is_replaced { 401 } else { 200 }
    }
  })
}
