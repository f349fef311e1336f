// Whether amounts can be read on a screen that's 390 pixels wide.
import test_tabs { BrowserTab, css }
import server/scenarios { TestClient, move_clock }
import ../share/rebate { Terms }
import ./account { signed_in }
import ./berths { owner }
import ./decisions { accept_all }
import ./harbor { set_currency }
import ./main { play }
import ./nights { record_visitors }
import ./notices { away }

with scenarios, test_tabs

fn on_phone(client: TestClient, address: Str) -> BrowserTab {
  tab = client.open_tab(address)
  tab.resize(390, 800)
  tab
}

test "a month's amounts in kroner can be read" {
  set_time_limit(2m)
  play(() => {
    office = signed_in("admin")
    set_currency(office, :nok, Terms { capacity: 2, fee: 650.00, owners_percent: 75 })
    owners = ["Ann", "Bo", "Cy"].map(name => owner(office, name, name))
    for client in owners { _ = away(client, 1, 25) }
    accept_all(office)
    move_clock(24h * 25)
    for day in 1..=25 { record_visitors(office, day, 9) }

    for (client, address, total, daily) in [
      (office, "/logbook", "NOK 36,562.50", "1,462.50"),
      (office, "/credits", "NOK 36,562.50", ""),
      (owners[0], "/nights", "NOK 12,187.50", "487.50"),
    ] {
      tab = on_phone(client, address)
      expect tab.texts(css(".stats .earned")) == [total]
      expect not tab.overflows_horizontally(css("html, .stats dd"))
      if daily == "" { continue }
      expect tab.count(css(".month > *", showing: daily)) == 25
      expect not tab.overflows_horizontally(css(".month > *, .month > * *:not(.word)"))
    }
  })
}
