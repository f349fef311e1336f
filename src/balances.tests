import server/scenarios
import ./main { play }
import ./helpers/harbors { Cast, paid_week }
import ./helpers/readings { listed_balances }
import ./helpers/steps { correct_visitors }
import ./helpers/users { id_of, joined }

with scenarios

test "the office has a balance for each owner, and not for someone who has only joined" {
  play(() => {
    Cast { office, ann, .. } = paid_week()
    _ = joined("Mal")
    expect listed_balances(office) == ["Ann 0.00", "Bo 0.00", "Cy 6.67", "Di 0.00"]
    for day in [1, 2] { correct_visitors(office, day, 6) }
    expect listed_balances(office) == ["Ann -26.67", "Bo -26.66", "Cy 0.00", "Di 0.00"]

    expect listed_balances(ann) fails e and e.kind is :forbidden
    expect ann.send(Server.balances.of_owner(id_of(office, "Bo"))) fails e and e.kind is :forbidden
  })
}
