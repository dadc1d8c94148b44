import server/scenarios { TestClient }
import ./scenes { enroll, mark_left, with_district }

expect cover([], 5) == []
expect cover([-3, 2, 2, 5, 1], 5) == [0, 2, 0, 3, 0]
expect cover([2, 3, 3, 3, 3], 2) == [2, 1, 2, 1, 2]
expect cover([2, 3], 1) == [2, 3]

fn to_buy(client: TestClient, query: Str) -> List<Int> {
  json.decode<Forecast>(client.get("/purchases{query}").body).years.map(year => year.purchases)
}

test "purchases replace laptops in the year that their support would run out" with scenarios {
  with_district([("A", "2028-06-29"), ("B", "2028-06-30"), ("C", "2035-06-30")], ada => {
    _ = ada.patch("/laptops/B", `{"status":"in_repair"}`)
    _ = ada.patch("/laptops/C", `{"status":"retired"}`)
    _ = enroll(ada, "north", [("1", 2026), ("2", 2027), ("3", 2030), ("4", 2030)])
    mark_left(ada, "north", "5")

    expect ada.get("/purchases").json_at("years.1")
      == `{"school_year":2028,"students":2,"laptops":1,"purchases":0}`
    expect to_buy(ada, "") == [1, 0, 1, 0, 0]
    expect to_buy(ada, "?enrollment=steady") == [1, 1, 1, 0, 0]
    expect to_buy(ada, "?years=3&life=1") == [1, 1, 2]
    expect ada.get("/purchases?life=0").status() == 400
  })
}
