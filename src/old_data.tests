// Starts this build on the files in old_data/, which the program wrote in a scene before strikes
// and terms were signed. Ann and Bo were away on March 1 and 2, and Bo was struck from March 1,
// which isn't recorded. March 2 was recorded with 7 visitors and a fee of $30.02, and the fee was
// then put back to $40.
import test_tabs { css }
import server/scenarios { kill, start, write_file }
import ./account { signed_in }
import ./harbor { listed_terms, set_fee, wait_until }
import ./main { play }
import ./credits
import ./nights { record_visitors, shares_on }

with scenarios, test_tabs

const journal: [u8] = embed "old_data/state.0"
const spare_journal: [u8] = embed "old_data/state.1"
const journal_end: [u8] = embed "old_data/state.end"

fn start_on_old_data() {
  kill()
  wait_until(5, 9)
  write_file("data/state.0", journal)
  write_file("data/state.1", spare_journal)
  write_file("data/state.end", journal_end)
  start([])
}

test "old data opens with every credit as it was, and a strike that has no author" {
  play(() => {
    start_on_old_data()
    (ann, bo) = (signed_in("Ann"), signed_in("Bo"))
    expect [ann, bo].map(it => it.send(Server.credits.mine(2027)).credit) == [7.51, 7.50]
    tab = bo.open_tab("/")
    tab.click("Past and withdrawn notices (1)")
    expect tab.texts(css(".earlier small"))
      == ["1 night", "The harbormaster found your berth in use: Mar 1"]
  })
}

test "the terms in old data count as the first, and have no author" {
  play(() => {
    start_on_old_data()
    office = signed_in("admin")
    set_fee(office, 60.00)
    record_visitors(office, 1, 7)
    expect shares_on(office, 1) == ["Ann 20.00"] and shares_on(office, 2) == ["Ann 7.51", "Bo 7.50"]
    expect listed_terms(office.open_tab("/settings")) == [
      "Mar 5, 2027, 9:00 AM | Admin | 6 | $60.00 | 50%",
      "Before this list began |  | 6 | $40.00 | 50%",
    ]
  })
}
