import server/scenarios { Reply, TestClient }
import ./plain_district { PlainDistrict }
import ./replies { bodies_at, lines_at }
import ./scenes { add_technician, enroll_from, hand_in, install, with_changeover, with_one_loan }
import ./steps { install_on, LongRun, release, Slot, take_step, term, with_plain_district }

const next_year = "/plan?school_year=2028"

const next_years_lines: List<Text> = [
  `{"student":"2","school":"north","returns":"B","tag":"J","lasts_until_graduation":true,"reinstall":false}`,
  `{"student":"3","school":"north","returns":"C","tag":"A","lasts_until_graduation":true,"reinstall":false,"collect_from":"1"}`,
  `{"student":"5","school":"south","tag":"E","lasts_until_graduation":true,"reinstall":true}`,
  `{"student":"6","school":"south"}`,
]

fn totals(reply: Reply) -> (Int, Int) { (reply.int_at("needed"), reply.int_at("waiting")) }

test "next year's plan draws on stale spares and on this summer's graduates" with scenarios {
  with_changeover((ada, _) => {
    laptops = ada.get("/laptops").body
    plan = add_technician(ada, "tess").get(next_year)
    expect bodies_at(plan, "students") == next_years_lines and totals(plan) == (4, 1)
    expect ada.get("/purchases?doubtful=left_out").json_at("years.1")
      == `{"school_year":2028,"students":5,"laptops":4,"doubtful":3,"purchases":1}`
    expect ada.get("/laptops").body == laptops
  })
}

test "a date looks ahead for reinstalls, and affects nothing else" with scenarios {
  with_changeover((ada, _) => {
    plan = ada.get(next_year).body
    expect ada.get("{next_year}&by=2028-08-01").body
      == plan.replace(`"reinstall":false`, `"reinstall":true`)
    expect ada.get("{next_year}&by=&from=").body == plan

    _ = ada.put("/images/fresh", `{"released":"2026-01-01"}`)
    expect ada.get("{next_year}&by=2026-01-02").body
      == plan.replace(`"reinstall":false`, `"reinstall":true`)
  })
}

test "a school's pages have its own totals, and the district's choices" with scenarios {
  with_changeover((ada, _) => {
    first = ada.get("{next_year}&school=north&limit=1")
    second = ada.get("{next_year}&school=north&limit=1&from={first.text_at("next")}")
    expect bodies_at(first, "students") == next_years_lines[..1] and totals(first) == (2, 0)
    expect bodies_at(second, "students") == next_years_lines[1..2] and totals(second) == (2, 0)
    expect json.decode<PlanPage>(second.body).next is none

    south = ada.get("{next_year}&school=south")
    expect bodies_at(south, "students") == next_years_lines[2..] and totals(south) == (2, 1)
  })
}

test "the plan refuses an unknown school and an office" with scenarios {
  with_changeover((ada, north) => {
    for school in ["west", "North"] { expect ada.get("/plan?school={school}").status() == 404 }
    for path in ["/plan", "/plan?school=north"] { expect north.get(path).status() == 403 }
    expect north.post("/assignments", "").status() == 403
  })
}

test "this year's plan replaces a worn laptop, and takes none from a student who attends"
    with scenarios {
  with_changeover((ada, _) => {
    plan = ada.get("/plan")
    expect totals(plan) == (2, 0)
    expect bodies_at(plan, "students") == [
      `{"student":"3","school":"north","returns":"C","tag":"F","lasts_until_graduation":false,"reinstall":false}`,
      `{"student":"5","school":"south","tag":"E","lasts_until_graduation":true,"reinstall":true}`,
    ]
  })
}

test "once the plan's laptops are back and reinstalled, the handout follows it" with scenarios {
  with_changeover((ada, _) => {
    for (tag, number) in [("A", "1"), ("B", "2"), ("C", "3")] {
      _ = hand_in(ada, tag, number, "spare")
    }

    _ = install(ada, "fresh", ["E"])

    handout = ada.post("/assignments?school_year=2028", "")
    loans = lines_at(handout, "assigned", ["tag", "student", "school"])
    expect loans == ["E 5 south", "J 2 north", "A 3 north"]
    expect handout.int_at("waiting") == 1 and handout.json_at("has_more") == "false"
    expect bodies_at(ada.get(next_year), "students") == next_years_lines[3..]
    expect ada.get("/counts").body == `{"issued":5,"spare":3,"in_repair":1,"retired":0,"total":9}`
  })
}

test "a laptop whose holder's entry is put off is in no plan or forecast until then"
    with scenarios {
  with_one_loan((ada, middle, _) => {
    expect enroll_from(middle, "middle", "1", 2029, 2031).status() == 204
    plan = ada.get(next_year)
    expect totals(plan) == (2, 1)
    expect bodies_at(plan, "students") == [
      `{"student":"2","school":"middle"}`,
      `{"student":"3","school":"high","tag":"B","lasts_until_graduation":true,"reinstall":false}`,
    ]

    expect bodies_at(ada.get("/purchases?years=3"), "years") == [
      `{"school_year":2027,"students":2,"laptops":1,"doubtful":0,"purchases":1}`,
      `{"school_year":2028,"students":2,"laptops":1,"doubtful":0,"purchases":0}`,
      `{"school_year":2029,"students":3,"laptops":2,"doubtful":0,"purchases":0}`,
    ]
  })
}

fn slot_of(tag: Str) -> Slot {
  Slot.of(tag[1..].to_int() else -1) else panic("the tags are L0 to L4")
}

// Takes back and reinstalls just the laptops that the plan says to.
fn prepare_for(edit ada: TestClient, edit plain: PlainDistrict, plan: PlanPage) {
  image = "{plain.today}"
  release(ada, edit plain, image)
  for line in plan.students {
    if line.returns is some(held) {
      take_step(edit ada, edit plain, :shelve(slot_of(held), :spare))
    }

    laptop = slot_of(line.tag else continue)
    if line.collect_from is not none { take_step(edit ada, edit plain, :shelve(laptop, :spare)) }
    if line.reinstall == true { install_on(ada, edit plain, laptop, image) }
  }
}

// This compares the server's routes with each other, and doesn't look at the model's plan.
test "the plan is as short as the forecast with left_out, and the handout then follows it" (
  steps: LongRun,
) with scenarios {
  set_time_limit(5m)
  with_plain_district((ada, plain) => {
    var is_for_next_year = false
    for chunk in steps.chunks(8) {
      for step in chunk { take_step(edit ada, edit plain, step) }
      (year, query) = term(plain, is_for_next_year)
      plan = json.decode<PlanPage>(ada.get("/plan{query}").body)

      forecast = ada.get("/purchases?doubtful=left_out")
      ahead = year - plain.this_year()
      shortfall =
        forecast.int_at("years.{ahead}.students") - forecast.int_at("years.{ahead}.laptops")
      expect plan.waiting == max(shortfall, 0)

      prepare_for(edit ada, edit plain, plan)
      handout = ada.post("/assignments{query}", "")
      expect lines_at(handout, "assigned", ["student", "tag"]).sorted()
        == plan.students.filter_map(line => line.tag.map(tag => "{line.student} {tag}"))
      expect handout.int_at("waiting") == plan.waiting

      _ = plain.hand_out(none, year)
      is_for_next_year = not is_for_next_year
    }
  })
}
