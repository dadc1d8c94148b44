import server/scenarios { served_routes, wait }
import ./replies { lines_at }
import ./scenes {
  add_laptops, add_technician, enroll, install, mark_left, put_image, put_model,
  shelve_with_old_image, with_two_loans, with_two_spares,
}
import ./steps { Step, take_step, with_plain_district }

test "a spare goes stale as its software ages, until it gets a newer image" with scenarios {
  with_two_spares(ada => {
    expect ada.get("/laptops/A").json_at("is_ready") == "true"
    expect ada.get("/reinstalls").int_at("spares.size") == 0
    expect ada.get("/reinstalls?by=2027-03-02").int_at("spares.size") == 2

    wait(24h)
    expect ada.get("/laptops/A").json_at("is_ready") == "false"
    expect install(ada, "fall", ["A"]).text_at("stale") == "aged"
    _ = put_image(ada, "spring", "2027-03-02")
    _ = install(ada, "spring", ["B"])
    expect ada.get("/reinstalls").json_at("spares")
      == `[{"tag":"A","model":"c734","stale":"aged","image":"fall","fresh_through":"2027-03-01"}]`
  })
}

test "a withdrawal makes spares stale at once, and saving the image again doesn't undo it"
    with scenarios {
  with_two_spares(ada => {
    _ = ada.patch("/laptops/B", `{"status":"in_repair"}`)
    expect ada.post("/images/fall/withdrawal", "").status() == 204
    expect put_image(ada, "fall", "2027-03-01").status() == 409
    expect put_image(ada, "fall", "2026-09-02").status() == 200
    expect ada.get("/images").text_at("images.0.stale") == "withdrawn"
    expect ada.get("/reinstalls").json_at("spares")
      == `[{"tag":"A","model":"c734","stale":"withdrawn","image":"fall"}]`
  })
}

test "a spare with no software is due, and says if reinstalling won't be enough" with scenarios {
  with_two_spares(ada => {
    _ = put_model(ada, "old", "2027-06-29")
    _ = add_laptops(ada, "old", ["C"])
    expect ada.get("/reinstalls").json_at("spares")
      == `[{"tag":"C","model":"old","stale":"no_software","defect":"support_too_short"}]`
  })
}

test "the pages have each stale spare once, whatever their size" with scenarios {
  with_two_spares(ada => {
    _ = add_laptops(ada, "c734", ["C", "D", "E", "F", "G", "H", "I"])
    _ = install(ada, "fall", ["D", "I"])
    _ = ada.patch("/laptops/F", `{"status":"retired"}`)
    for limit in 1..=5 {
      var listed = List<Text>(), next: Text? = ""
      while next is some(cursor) {
        page = json.decode<SparePage>(ada.get("/reinstalls?limit={limit}&from={cursor}").body)
        expect page.spares.size == min(limit, 4 - listed.size)
        listed += page.spares.map(spare => spare.tag)
        next = page.next
      }

      expect listed == ["C", "E", "G", "H"]
    }
  })
}

test "a date in the past doesn't hide the spares that are stale today" with scenarios {
  with_two_spares(ada => {
    wait(24h)
    expect ada.get("/reinstalls?by=2027-03-01").int_at("spares.size") == 2
  })
}

test "an issued laptop whose image is withdrawn is listed until it's reinstalled" with scenarios {
  with_two_loans((ada, middle, high) => {
    shelve_with_old_image(ada)
    tess = add_technician(ada, "tess")
    mark_left(middle, "middle", "1")
    _ = enroll(high, "high", [("1", 2032)])
    expect tess.get("/reinstalls/issued").body == `{"laptops":[]}`
    expect middle.get("/reinstalls/issued").status() == 403

    _ = tess.post("/images/v1/withdrawal", "")
    a = `{"tag":"A","image":"v1","student":"1","school":"high"}`
    b = `{"tag":"B","image":"v1","student":"2","school":"middle"}`
    expect tess.get("/reinstalls/issued").json_at("laptops") == "[{a},{b}]"
    spares = tess.get("/reinstalls")
    expect spares.int_at("spares.size") == 1 and spares.text_at("spares.0.tag") == "C"
    held = tess.get("/laptops/B")
    expect held.text_at("student") == "2" and not held.contains("stale")

    first = tess.get("/reinstalls/issued?limit=1")
    expect first.json_at("laptops") == "[{a}]"
    expect tess.get("/reinstalls/issued?limit=1&from={first.text_at("next")}").body
      == "\{\"laptops\":[{b}]\}"

    _ = put_image(tess, "v2", "2027-03-01")
    _ = install(tess, "v2", ["B"])
    expect ada.get("/reinstalls/issued").json_at("laptops") == "[{a}]"
  })
}

test "an issued laptop whose software is merely old isn't listed" with scenarios {
  with_two_loans((ada, _, _) => {
    shelve_with_old_image(ada)
    expect install(ada, "old", ["A"]).text_at("stale") == "aged"
    expect ada.get("/reinstalls/issued").body == `{"laptops":[]}`
  })
}

// This goes by the server's inventory, and doesn't look at the model's lists.
test "each laptop in service whose image is withdrawn is on one list for reinstalling" (
  steps: List<Step>,
) with scenarios {
  set_time_limit(5m)
  with_plain_district((ada, plain) => {
    for step in steps + [:withdraw_b] { take_step(edit ada, edit plain, step) }
    var listed = List<Text>()
    for (_, path) in served_routes() {
      if not path.starts_with("/reinstalls") { continue }
      listed += lines_at(ada.get(path), if path == "/reinstalls" { "spares" } else { "laptops" }, [
        "tag",
      ])
    }

    for laptop in lines_at(ada.get("/laptops"), "laptops", ["tag", "image", "status"]) {
      if laptop.words().list() is [tag, "b", "spare" | "issued"] {
        expect listed.count(other => other == tag) == 1
      }
    }
  })
}
