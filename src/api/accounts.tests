import server/scenarios { anonymous }
import /src/scenes { hire, manager, roll, with_server }

with scenarios

test "only a manager adds staff, and each does their own job" {
  with_server(() => {
    (sam, oli) = (hire("sam", "sales"), hire("oli", "operator"))
    expect sam.post("/rolls", roll("R1")).status() == 403
    expect oli.post("/rolls", roll("R1")).status() == 201

    new = `{"name":"eve","password":"eve password","role":"sales"}`
    expect oli.post("/staff", new).status() == 403 and sam.get("/staff").status() == 403
    expect manager().post("/staff", new.replace("sales", "manager")).status() == 403
    expect manager().post("/staff", new.replace("eve", "sam")).status() == 409
    expect manager().get("/staff").int_at("staff.size") == 3
  })
}

test "someone who is dismissed is locked out, and a manager can't be" {
  with_server(() => {
    (meg, oli) = (manager(), hire("oli", "operator"))
    staff = meg.get("/staff")
    for i in 0..2 {
      status = meg.delete("/staff/{staff.text_at("staff.{i}.id")}").status()
      expect status == if staff.text_at("staff.{i}.role") == "manager" { 403 } else { 204 }
    }

    expect oli.post("/rolls", roll("R1")).status() == 401
  })
}

test "a new password replaces the old one" {
  with_server(() => {
    change = `{"old_password":"oli password","new_password":"only oli knows"}`
    expect hire("oli", "operator").post("/password", change).status() == 200
    expect anonymous().post("/login", `{"name":"oli","password":"oli password"}`).status() == 401
    expect anonymous().post("/login", `{"name":"oli","password":"only oli knows"}`).status() == 200
  })
}
