// Tests of how a list is split into pages.
import json
import server/scenarios
import ./replies { lines_at }
import ./scenes { enroll, with_district, with_one_loan }
import ./steps { Slot, Step, take_step, with_plain_district }

test "a laptop that's issued between two pages of the inventory is still listed" with scenarios {
  with_district([("A", "2030-06-30"), ("B", "2030-06-30"), ("C", "2030-06-30")], ada => {
    _ = enroll(ada, "north", [("1", 2030), ("2", 2030)])
    first = ada.get("/laptops?limit=1")
    expect ada.post("/schools/north/assignments", "").int_at("assigned.size") == 2
    rest = ada.get("/laptops?from={first.text_at("next")}")
    expect lines_at(rest, "laptops", ["tag"]) == ["B", "C"]
  })
}

test "a from that's no cursor gives the first page" with scenarios {
  with_one_loan((ada, _, _) => {
    page = ada.get("/laptops?from=B")
    expect page.status() == 200 and lines_at(page, "laptops", ["tag"]) == ["A", "B"]
  })
}

// The path of each paged list, and the fields that hold its items and their names.
const paged_lists: [(Str, Str, Str); 6] = [
  ("/laptops?", "laptops", "tag"),
  ("/laptops?status=spare&", "laptops", "tag"),
  ("/reinstalls?by=2040-01-01&", "spares", "tag"),
  ("/reinstalls/issued?", "laptops", "tag"),
  ("/schools/north/students?", "students", "number"),
  ("/plan?", "students", "student"),
]

test "whatever changes between pages, an item that stays in a list is on exactly one" (
  steps: List<Step>,
  first_page_size: Slot,
) with scenarios {
  set_time_limit(5m)
  with_plain_district((ada, plain) => {
    first_pages = paged_lists.map(((path, _, _)) => ada.get("{path}limit={first_page_size + 1}"))
    var stayed = paged_lists.map(((path, items, name)) => lines_at(ada.get(path), items, [name]))
    for step in steps {
      take_step(edit ada, edit plain, step)
      for i, (path, items, name) in paged_lists {
        still_listed = lines_at(ada.get(path), items, [name])
        stayed[i].retain(item => still_listed.has(item))
      }
    }

    for i, (path, items, name) in paged_lists {
      var listed = lines_at(first_pages[i], items, [name])
      if json.parse(first_pages[i].body).at("next").opt_text() is some(cursor) {
        listed += lines_at(ada.get("{path}from={cursor}"), items, [name])
      }

      for item in stayed[i] { expect listed.count(other => other == item) == 1 }
    }
  })
}
