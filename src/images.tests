import server/scenarios
import ./scenes {
  assign, logged_in, move_clock_to, put_image, shelve_with_old_image, with_two_loans,
  with_two_spares,
}

test "a future release or an unknown laptop is refused" with scenarios {
  with_two_spares(ada => {
    expect put_image(ada, "spring", "2027-03-03").status() == 400
    expect scenes.install(ada, "spring", ["A"]).status() == 404
    expect put_image(ada, "spring", "2027-03-02").status() == 201
    expect scenes.install(ada, "spring", ["A", "Z"]).text_at("field") == "tags[1]"
    expect ada.get("/laptops/A").text_at("image") == "fall"
  })
}

test "a new release under an old name doesn't make the shelved spares fresh" with scenarios {
  with_two_spares(_ => {
    move_clock_to("2028-03-01")
    ada = logged_in("ada")
    reply = put_image(ada, "fall", "2028-03-01")
    expect ada.get("/reinstalls").int_at("spares.size") == 2
    expect ada.get("/laptops/A").json_at("is_ready") == "false"
    expect reply.status() == 409 and reply.text_at("error") == "installed_earlier"

    // An earlier date is accepted, and can't then be taken back.
    for _ in 0..2 { expect put_image(ada, "fall", "2026-08-01").status() == 200 }
    for released in ["2026-09-02", "2027-03-02", "2027-03-03"] {
      expect put_image(ada, "fall", released).status() == 409
    }
  })
}

test "an image can't be given a later date until no laptop has it" with scenarios {
  with_two_loans((ada, _, _) => {
    shelve_with_old_image(ada)
    for released in ["2027-03-01", "2025-01-02"] {
      refusal = put_image(ada, "old", released)
      expect refusal.status() == 409 and refusal.text_at("error") == "installed_earlier"
      expect refusal.text_at("field") == "released"
    }

    expect assign(ada, "3").text_at("error") == "none_ready"
    for released in ["2025-01-01", "2024-12-31"] {
      expect put_image(ada, "old", released).status() == 200
    }

    _ = scenes.install(ada, "v1", ["C"])
    expect put_image(ada, "old", "2027-03-01").status() == 200
  })
}

test "a laptop of any status keeps its image from getting a later date" with scenarios {
  with_two_loans((ada, _, _) => {
    shelve_with_old_image(ada)
    expect put_image(ada, "v1", "2027-03-02").status() == 409  // Only issued laptops have it.
    for change in [`{"status":"in_repair"}`, `{"status":"retired"}`] {
      expect ada.patch("/laptops/C", change).status() == 200
      expect put_image(ada, "old", "2025-01-02").status() == 409
    }
  })
}
