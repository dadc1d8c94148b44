import server/scenarios
import ./scenes { add_laptops, logged_in, put_model, with_one_loan, with_server }

test "a delivery with a tag that's in use adds nothing" with scenarios {
  with_server(() => {
    ada = logged_in("ada")
    expect add_laptops(ada, "c734", ["A"]).text_at("field") == "model"
    _ = put_model(ada, "c734", "2030-06-30")
    expect add_laptops(ada, "c734", ["A"]).status() == 201

    taken = add_laptops(ada, "c734", ["B", "A"])
    expect taken.status() == 409 and taken.text_at("field") == "tags[1]"
    expect add_laptops(ada, "c734", ["B", "B"]).status() == 409
    expect add_laptops(ada, "c734", ["a"]).status() == 400
    expect ada.get("/counts").int_at("total") == 1
  })
}

test "each laptop is counted and listed under its status" with scenarios {
  with_server(() => {
    ada = logged_in("ada")
    _ = put_model(ada, "c734", "2030-06-30")
    _ = add_laptops(ada, "c734", ["A", "B", "C", "D"])
    expect ada.patch("/laptops/A", `{"status":"in_repair"}`).status() == 200
    expect ada.patch("/laptops/C", `{"status":"retired"}`).status() == 200
    expect ada.patch("/laptops/B", `{"status":"issued"}`).status() == 409
    expect ada.get("/counts").body == `{"issued":0,"spare":2,"in_repair":1,"retired":1,"total":4}`

    expect ada.get("/laptops").int_at("laptops.size") == 4
    first = ada.get("/laptops?status=spare&limit=1")
    second = ada.get("/laptops?status=spare&from={first.text_at("next")}")
    expect first.text_at("laptops.0.tag") == "B" and second.text_at("laptops.0.tag") == "D"
    expect second.int_at("laptops.size") == 1
  })
}

test "a change leaves the rest of a laptop alone" with scenarios {
  with_server(() => {
    ada = logged_in("ada")
    _ = put_model(ada, "c734", "2030-06-30")
    _ = put_model(ada, "c736", "2033-06-30")
    _ = add_laptops(ada, "c734", ["A"])
    expect ada.patch("/laptops/A", `{"battery_wear":12}`).status() == 200
    expect ada.patch("/laptops/A", `{"model":"c736"}`).status() == 200
    expect ada.patch("/laptops/A", `{"model":"unknown"}`).status() == 400
    expect ada.patch("/laptops/A", `{"battery_wear":101}`).status() == 400
    expect ada.patch("/laptops/B", `{"battery_wear":1}`).status() == 404

    laptop = ada.get("/laptops/A")
    expect laptop.int_at("battery_wear") == 12 and laptop.text_at("support_ends") == "2033-06-30"
  })
}

test "a change that sets the battery's wear to null is refused" with scenarios {
  with_one_loan((ada, _, _) => {
    expect ada.patch("/laptops/B", `{"battery_wear":null}`).status() == 400
  })
}
