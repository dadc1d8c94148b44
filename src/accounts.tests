import server/scenarios { anonymous, as_user, checkpoint, kill, start }
import ./main
import ./scenes { add_school, add_technician, logged_in, put_model, staff_form, with_server }

test "an admin adds technicians and offices, who get only their own rights" with scenarios {
  with_server(() => {
    ada = logged_in("ada")
    (tess, north) = (add_technician(ada, "tess"), add_school(ada, "north"))
    staff = ada.get("/staff")
    expect staff.text_at("staff.0.role") == "admin"
      and staff.text_at("staff.1.role") == "technician"
    expect staff.text_at("staff.2.role") == "office" and staff.text_at("staff.2.school") == "north"
    expect north.get("/schools").json_at("schools") == `[{"school":"north","title":"A school"}]`

    expect put_model(tess, "c734", "2030-06-30").status() == 201
    expect put_model(north, "c734", "2040-06-30").status() == 403
    for client in [tess, north] {
      expect client.post("/staff", staff_form("eve", "technician", none)).status() == 403
      expect client.put("/schools/west", `{"title":"West"}`).status() == 403
    }
  })
}

test "an account whose role and school don't fit isn't added" with scenarios {
  with_server(() => {
    ada = logged_in("ada")
    expect ada.post("/staff", staff_form("eve", "admin", none)).status() == 400
    expect ada.post("/staff", staff_form("eve", "office", none)).status() == 400
    expect ada.post("/staff", staff_form("eve", "office", "nowhere")).status() == 400
    expect ada.get("/staff").int_at("staff.size") == 1
  })
}

test "a new password ends the old sessions" with scenarios {
  with_server(() => {
    ada = logged_in("ada")
    reply = ada.post("/password", `{"old_password":"ada password","new_password":"a better one"}`)
    expect ada.get("/schools").status() == 401
    expect as_user("ada").with_login(reply).get("/schools").status() == 200
  })
}

test "a new admin can remove an earlier one, but not the other way round" with scenarios {
  with_server(() => {
    ada = logged_in("ada")
    kill()
    start(["ADMIN_NAME=ben", "ADMIN_PASSWORD=ben password"])
    ben = logged_in("ben")
    staff = ben.get("/staff")
    expect ada.delete("/staff/{staff.text_at("staff.1.id")}").status() == 403
    expect ben.delete("/staff/{staff.text_at("staff.0.id")}").status() == 204
    expect ada.get("/schools").status() == 401
  })
}

test "a restart with a new ADMIN_PASSWORD leaves the old one in force" with scenarios {
  with_server(() => {
    start(["ADMIN_NAME=ada", "ADMIN_PASSWORD=a newer password"])
    expect anonymous().post("/login", "name=ada&password=a+newer+password", :form).status() == 401
    expect logged_in("ada").get("/staff").status() == 200
  })
}

test "a restart with the same admin logs no warning" with scenarios {
  name = each("ada", "ada@example.com")
  scenarios.run(
    main.main,
    settings: ["ADMIN_NAME={name}", "ADMIN_PASSWORD=a long password"],
    () => {
      kill()
      since = checkpoint()
      start([])
      expect not since.was_logged("no working admin")
    },
  )
}
