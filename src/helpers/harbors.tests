// The harbors that scenes start from.
import server/scenarios { TestClient, move_clock }
import ./calendar { march }
import ./steps {
  accept_all, away, owner, pay, record_visitors, return_oldest, set_terms, usual_terms,
}
import ./users { signed_in }

// Signs the harbormaster in, and sets the harbor up.
pub fn open_office() -> TestClient {
  office = signed_in("admin")
  set_terms(office, usual_terms)
  office
}

// `id` is Ann's trip's.
pub data Start { office: TestClient, ann: TestClient, bo: TestClient, id: Text }

// It's the morning of March 1, and Ann's trip of March 10 to 14 is accepted.
pub fn accepted_trip() -> Start {
  office = open_office()
  (ann, bo) = (owner(office, "Ann", "A1"), owner(office, "Bo", "A2"))
  id = away(ann, 10, 14)
  accept_all(office)
  Start { office, ann, bo, id }
}

pub data Cast {
  office: TestClient,
  ann: TestClient,
  bo: TestClient,
  cy: TestClient,
  di: TestClient,
}

// It ends on March 5, when Ann has earned $26.67, Bo $26.66 and Cy $6.67, and nobody has been paid.
// Ann is also away on March 4 to 6, which aren't recorded. Di's notice for March 1 was returned.
//
//   Night  Visitors  Away, earliest notice first  Rebate  Shares
//   1      7         Cy, Ann, Bo                  20.00   6.67, 6.67, 6.66
//   2      12        Ann, Bo                      40.00   20.00, 20.00
//   3      6         Ann                          0.00    0.00
pub fn busy_week() -> Cast {
  office = open_office()
  (ann, bo) = (owner(office, "Ann", "A1"), owner(office, "Bo", "A2"))
  (cy, di) = (owner(office, "Cy", "B1"), owner(office, "Di", "B2"))
  _ = (away(di, 1, 1), away(cy, 1, 1), away(ann, 1, 6), away(bo, 1, 2))
  return_oldest(office, "We're dredging by your berth.")
  accept_all(office)
  move_clock(96h)
  for (day, visitors) in [(1, 7), (2, 12), (3, 6)] { record_visitors(office, day, visitors) }
  Cast { office, ann, bo, cy, di }
}

// Then payout 1 pays Ann and Bo all of that, and leaves Cy out.
pub fn paid_week() -> Cast {
  cast = busy_week()
  expect pay(cast.office, march(4), without: ["Cy"], note: "Spring") == 1
  cast
}
