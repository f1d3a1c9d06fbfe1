import server/scenarios { Reply, anonymous, checkpoint, power_loss, start }
import ./scenes { claim_on, enter_sign, hire, log_in, manager, piece, roll, stock, with_server }

with scenarios

// Settings last from one start to the next, so this gives all three.
fn restart(adding: Str, dismissing: Str) {
  start([
    "MANAGER_NAME={adding}",
    "MANAGER_PASSWORD={adding} password",
    "DISMISS_MANAGER={dismissing}",
  ])
}

fn try_login(name: Str) -> Reply {
  anonymous().post("/login", "name={name}&password={name}+password", :form)
}

test "a dismissed manager is locked out for good, and their layout stays" {
  with_server(() => {
    (meg, oli) = (manager(), hire("oli", "operator"))
    stock(meg, [roll("R1")])
    _ = enter_sign(meg, [piece(600, 100)])
    layout = claim_on(meg, "R1")

    restart(adding: "max", dismissing: "meg")
    expect meg.get("/rolls").status() == 401 and try_login("meg").status() == 401
    staff = log_in("max").get("/staff")
    expect staff.int_at("staff.size") == 2 and not staff.contains(`"meg"`)
    expect oli.get("/layouts").text_at("layouts.0.id") == layout.text_at("id")
    expect oli.get("/layouts/{layout.text_at("id")}").body == layout.body

    power_loss()
    restart(adding: "meg", dismissing: "")
    expect meg.get("/rolls").status() == 401 and try_login("meg").status() == 401
  })
}

test "every route refuses each token that a dismissed manager had, even to repeat a write" {
  with_server(() => {
    tokens = [manager(), manager().with_header("idempotency-key", "key")]
    stock(tokens[1], [roll("R1")])

    restart(adding: "max", dismissing: "meg")
    for (method, pattern) in scenarios.served_routes() {
      if pattern == "/login" or pattern == "/healthz" { continue }
      body = if method == "POST" { roll("R1") } else { "" }
      for meg in tokens {
        expect meg.call(method, pattern.replace(":id", "R1"), body).status() == 401
      }
    }
  })
}

test "the only member can be dismissed, however the name is written, and isn't added back" {
  with_server(() => {
    (adding, dismissing) = (each("meg", "Meg"), each("meg", "MEG"))
    for _ in 0..2 {
      restart(adding, dismissing)
      expect try_login(adding).status() == 401
    }

    restart(adding, dismissing: "")
    expect try_login(adding).status() == 401
    restart(adding: "max", dismissing: "")
    expect log_in("max").get("/staff").int_at("staff.size") == 1
  })
}

test "a manager who is added and dismissed at one start never has access" {
  with_server(() => {
    restart(adding: "max", dismissing: "max")
    expect try_login("max").status() == 401 and try_login("meg").status() == 200
  })
}

test "a name that isn't a manager's gets a warning, and changes nothing" {
  with_server(() => {
    (meg, oli) = (manager(), hire("oli", "operator"))
    (staff, since) = (meg.get("/staff").body, checkpoint())

    restart(adding: "meg", dismissing: each("oli", "nobody", "not a / name"))
    expect since.was_logged("warning: nobody was dismissed")
    expect oli.get("/rolls").status() == 200 and meg.get("/staff").body == staff
  })
}

test "one manager can't dismiss another by a route" {
  with_server(() => {
    restart(adding: "max", dismissing: "")
    max = log_in("max")
    staff = max.get("/staff")
    for i in 0..2 {
      expect max.delete("/staff/{staff.text_at("staff.{i}.id")}").status() == 403
    }
  })
}
