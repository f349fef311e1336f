import server/scenarios
import ./main { play }
import ./helpers/steps { give_berth, owner }
import ./helpers/users { email_of, id_of, invited, signed_in }

test "staff can't give a role, or change their equals or an admin" with scenarios {
  play(() => {
    ((ann, _), _) = (invited("ann", :staff), invited("bo", :staff))
    inviting = Server.people.invite("cy", "cy@example.com", :staff)
    expect ann.send(inviting) fails e and e.kind is :forbidden
    for person in ann.send(Server.people.list()) {
      expect ann.send(Server.people.set_disabled(person.id, true)) fails e and e.kind is :forbidden
    }
  })
}

test "an admin can disable another, even the first, but not themselves" with scenarios {
  play(() => {
    ((ann, ann_id), first) = (invited("ann", :admin), signed_in("admin"))
    ann.send(Server.people.set_disabled(id_of(ann, "admin"), true))
    expect first.send(Server.people.list()) fails e and e.kind is :signed_out
    expect ann.send(Server.people.set_disabled(ann_id, true)) fails e and e.kind is :forbidden
  })
}

test "withdrawing an invitation frees the berth that came with it" with scenarios {
  play(() => {
    office = signed_in("admin")
    office.send(Server.people.invite("Ann", email_of("Ann"), :member))
    give_berth(office, "Ann", "A1")
    office.send(Server.people.withdraw(id_of(office, "Ann")))
    _ = owner(office, "Bo", "A1")
  })
}
