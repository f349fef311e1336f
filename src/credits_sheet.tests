import server/scenarios { anonymous }
import ./credits { busy_week, Cast }
import ./main { play }

test "the spreadsheet has each owner's credit, and is only for a harbormaster" with scenarios {
  play(() => {
    Cast { office, ann, .. } = busy_week()
    expect office.get("/downloads/credits/2027").body.replace("\"", "").lines() == [
      "Owner,Berth,Nights away,Nights that earned,Credit (USD)",
      "Ann,A1,3,2,26.67",
      "Bo,A2,2,2,26.66",
      "Cy,B1,1,1,6.67",
      "Di,B2,0,0,0.00",
    ]
    expect ann.get("/downloads/credits/2027").status() == 403
    expect anonymous().get("/downloads/credits/2027").status() == 401
  })
}
