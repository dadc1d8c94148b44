import server/scenarios { anonymous, kill, start }
import ./scenes { logged_in, put_model, with_server }

test "a model is recorded, outlasts a crash and can be corrected" with scenarios {
  with_server(() => {
    ada = logged_in("ada")
    expect put_model(anonymous(), "c734", "2030-06-30").status() == 401
    expect put_model(ada, "c734", "2030-02-30").status() == 400
    expect put_model(ada, "c734", "2030-06-30").status() == 201

    kill()
    start([])
    corrected = put_model(ada, "c734", "2031-06-30")
    expect corrected.status() == 200 and corrected.text_at("support_ends") == "2031-06-30"
    expect ada.get("/models").json_at("models") == `[{"model":"c734","support_ends":"2031-06-30"}]`
  })
}
