import server/scenarios { anonymous }
import ./scenes { log_in, refusal, with_server }

test "the administrator registers each maker once" with scenarios {
  with_server(() => {
    admin = log_in("admin")
    expect anonymous().post("/makers", `{"name":"Acme"}`).status() == 401
    expect admin.post("/makers", `{"name":" "}`).status() == 400
    expect admin.post("/makers", `{"name":"Acme"}`).status() == 201
    expect refusal(admin.post("/makers", `{"name":"ACME"}`)) == "409 taken"
  })
}
