import calls { Edit }
import server/scenarios { anonymous, wait }
import ./account
import ./main { play }
import ./people
import ./helpers/calendar { wait_until }
import ./helpers/harbors { Cast, busy_week, open_office }
import ./helpers/readings { credit_rows }
import ./helpers/steps { accept_all, away, give_berth, owner, record_visitors, release_berth }
import ./helpers/users { id_of, signed_in }

test "the spreadsheet has each owner's credit, and is only for a harbormaster" with scenarios {
  play(() => {
    Cast { office, ann, .. } = busy_week()
    expect credit_rows(office) == [
      "Owner,Email,Berth,Nights away,Nights that earned,Credit (USD)",
      "Ann,ann@example.com,A1,3,2,26.67",
      "Bo,bo@example.com,A2,2,2,26.66",
      "Cy,cy@example.com,B1,1,1,6.67",
      "Di,di@example.com,B2,0,0,0.00",
    ]
    expect ann.get("/downloads/credits/2027").status() == 403
    expect anonymous().get("/downloads/credits/2027").status() == 401
  })
}

test "the spreadsheet tells two owners of one name apart, even one who has left" with scenarios {
  play(() => {
    office = open_office()
    (ann, other) = (owner(office, "Ann", "A1"), owner(office, "Ann.B", "A2"))
    _ = other.send(Server.account.rename(Edit.of("Ann.B", "Ann")))
    _ = (away(ann, 1, 1), away(other, 1, 1))
    accept_all(office)
    wait_until(1, 17)
    record_visitors(office, 1, 7)
    release_berth(office, "Ann.B")
    office.send(Server.people.set_disabled(id_of(office, "Ann.B"), each(false, true)))
    expect credit_rows(office) == [
      "Owner,Email,Berth,Nights away,Nights that earned,Credit (USD)",
      "Ann,ann@example.com,A1,1,1,10.00",
      "Ann,ann.b@example.com,,1,1,10.00",
    ]
  })
}

test "the spreadsheet has an owner whose invitation has expired" with scenarios {
  play(() => {
    office = open_office()
    office.send(Server.people.invite("Ann", "ann@example.com", :member))
    give_berth(office, "Ann", "A1")
    wait(24h * 100)
    expect credit_rows(signed_in("admin"))[1..] == ["Ann,ann@example.com,A1,0,0,0.00"]
  })
}
