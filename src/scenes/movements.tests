// Arrivals and departures of people.
import tasks
import server/scenarios
import ../main { with_server }
import ./station { ann, column, dated, move_people, person, quartermaster, with_station }

with scenarios

test "movements give the population, which is never negative" {
  with_server(() => {
    arrival = move_people(-60, "arrival", 10).text_at("id")
    departure = move_people(240, "departure", 8).text_at("id")
    expect move_people(90, "departure", 3).status() == 409  // Day 240 would have -1.
    expect ann().post("/movements", `{"date":"1999-12-31","kind":"arrival","people":3}`).status()
      == 400
    expect ann().get("/movements").int_at("movements.1.population") == 2

    expect ann().delete("/movements/{arrival}").status() == 409
    expect person("bo").delete("/movements/{departure}").status() == 403
    expect quartermaster().delete("/movements/{departure}").status() == 204
    expect ann().get("/movements").int_at("movements.size") == 1
  })
}

test "when the same people's departure is posted twice at once, only one is saved" {
  with_station(() => {
    statuses = simulate(only: [], () => {
      tasks.map_index(2, _ => move_people(-28, "departure", 6).status())
    })

    expect statuses.has(201) and statuses.has(409)
  })
}

test "a retried arrival is counted once" {
  with_station(() => {
    client = ann().with_header("idempotency-key", "flight")
    arrival = dated(`{"date":"<5>","kind":"arrival","people":3}`)
    replies = List.filled_by(2, _ => client.post("/movements", arrival))
    expect replies.all(it => it.status() == 201)
    expect replies[0].text_at("id") == replies[1].text_at("id")
    expect column(ann().get("/movements"), "movements", "population") == "10 13"
  })
}
