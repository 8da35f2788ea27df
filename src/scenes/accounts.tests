// Accounts and their tokens.
import sql
import tasks
import server/scenarios { anonymous, wait }
import ./helpers {
  add_campaign, add_member, add_researcher, admin, after_upgrade, credits, january, january_set,
  status_of, upload, with_new_token, with_server, with_token,
}

with helpers

test "only coordinators hand out tokens, and a new token ends the last one" {
  with_server(() => {
    (rae, cy) = (add_researcher(), add_member("cy", :coordinator))
    expect anonymous().post("/accounts/2/token", "").status() == 401
    expect rae.post("/accounts/2/token", "").status() == 403
    expect rae.post("/accounts", `{"name":"me","role":"coordinator"}`).status() == 403
    expect cy.post("/accounts/9/token", "").status() == 404
    expect cy.post("/accounts/2/token", "").status() == 201
    expect rae.post("/accounts/2/token", "").status() == 401
  })
}

test "a coordinator who issues a member's token can act as them" {
  with_server(() => {
    _ = add_campaign(january, by: add_researcher())
    ann = add_member("ann")
    batch = upload(with_new_token("admin as ann", account_id: 3), january_set())
    expect batch.int_at("observer_id") == 3 and credits() == "ann:1"
    expect ann.get("/batches").status() == 401
  })
}

test "a request that was begun with a stolen token can't undo its replacement" {
  with_server(() => {
    thief = add_member("cy", :coordinator).with_slow_body(1s)
    replies = tasks.map_index(2, i => {
      if i == 0 { return thief.post("/accounts/2/token", `{}`) }
      wait(300ms)
      admin().post("/accounts/2/token", "")
    })

    expect replies[0].status() == 401
    expect with_token("cy", replies[1].text_at("token")).get("/accounts").status() == 200
  })
}

test "no token is issued for the admin, since that couldn't end the one in ADMIN_TOKEN" {
  with_server(() => {
    expect each(admin(), add_member("cy", :coordinator)).post("/accounts/1/token", "").status()
      == 409
    expect admin().get("/accounts").status() == 200
  })
}

test "however it was stored, no token but ADMIN_TOKEN signs in as the admin" {
  issued_earlier: Sql = """
    insert into account (name, role) values ('cy', 'coordinator');
    update account set token_hash = sha256(convert_to('a token that was issued to ' || name, 'utf8'))
    """
  after_upgrade(:before_create_campaign, issued_earlier, () => {
    expect with_token("cy", "a token that was issued to cy").get("/accounts").status() == 200
    expect with_token("eve", "a token that was issued to admin").get("/accounts").status() == 401
    expect status_of("update account set token_hash = sha256('another') where id = 1") == 409
  })
}
