// The payouts that have been made, for the harbormaster's screen and as spreadsheets.
import csv
import error
import time { Date }
import server/backend { Staff }
import server/http { Request }
import server/sheets
import server/verbs { Verbs }
import ../share/rebate { Money }
import ./account { Signed }
import ./payouts
import ./state { database, State }

pub data Cancellation { reason: Text, signed: Signed }

// Every name and address in these is as it was at the time.
pub data Payment {
  key owner_id: Text,
  owner: Text,
  email: Text,
  amount: Money,
  cancellation: Cancellation?,
  may_cancel: Bool,  // as far as who is asking goes
}

// `total` leaves out the payments that are canceled.
pub data Payout {
  key number: Int,
  last_night: Date,
  note: Text,
  signed: Signed,
  payments: List<Payment>,
  total: Money,
}

pub data Page { payouts: List<Payout>, page_count: Size }

pub type PageNumber = Size where it >= 1

const page_size = 10

// Gives the newest first.
export query list(staff: Staff, db: State, page: PageNumber) -> Page {
  count = db.payout_count(staff)
  page_count = count.ceil_div(page_size)
  if page > page_count { return Page { payouts: [], page_count } }
  newest = count - (page - 1) * page_size
  listed = List.filled_by(min(newest, page_size), i => {
    shown(db, staff, newest - i) else panic("payouts are numbered without a gap")
  })

  Page { payouts: listed, page_count }
}

fn shown(db: State, staff: Staff, number: Int) -> Payout? {
  saved = try db.payout(staff, number)
  payments = saved.payments.map((owner_id, it) => Payment {
    owner_id,
    owner: it.name,
    email: it.email,
    amount: it.amount,
    cancellation: cancellation_of(it),
    may_cancel: state.may_pay(staff.id, owner_id),
  })

  Payout {
    number,
    last_night: Date.from_day_number(saved.last_night),
    note: saved.note,
    signed: Signed { by: saved.author, at: saved.signature.at },
    payments: payments.sorted_by(it => payouts.sort_key(it.owner, it.email)),
    total: saved.payments.values().sum(it => it.paid()),
  }
}

pub fn cancellation_of(payment: state.Payment) -> Cancellation? {
  state.Cancellation { reason, author, signature } = try payment.cancellation
  Cancellation { reason, signed: Signed { by: author, at: signature.at } }
}

pub fn add_download(edit router: backend.Router) {
  router.read("GET /downloads/payouts/:number", (staff: Staff, request: Request, number: Int) => {
    database.read(request, db => {
      payout = error.found(shown(db, staff, number))
      currency = db.settings?.currency else :usd
      var sheet = csv.Writer.for_people(',', [:general, :words, :words, :general, :words])
      sheet.write_row(["Payout", "Owner", "Email", "Amount ({currency.code})", "Status"])
      for payment in payout.payments {
        status = if payment.cancellation is none { "paid" } else { "canceled" }
        sheet.write_row(["{number}", payment.owner, payment.email, "{payment.amount}", status])
      }

      sheets.download("payout-{number}.csv", sheet)
    })
  })
}
