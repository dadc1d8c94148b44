import server/scenarios
import ./scenes { add_technician, logged_in, with_server }

test "an admin changes part of the policy, and the school year follows" with scenarios {
  with_server(() => {
    ada = logged_in("ada")
    expect ada.get("/policy").int_at("school_year") == 2027
    expect add_technician(ada, "tess").patch("/policy", `{"max_battery_wear":99}`).status() == 403
    expect ada.patch("/policy", `{"max_battery_wear":101}`).status() == 400
    expect ada.patch("/policy", `{"year_end":{"month":2,"day":29}}`).status() == 400
    expect ada.patch("/policy", `{"year_end":{"month":2,"day":28}}`).status() == 200

    changed = ada.get("/policy")
    expect changed.int_at("school_year") == 2028
    expect changed.json_at("policy")
      == `{"year_end":{"month":2,"day":28},"max_software_age_days":180,"max_battery_wear":30}`
  })
}
