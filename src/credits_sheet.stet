// A season's credits as a spreadsheet, for whoever does the harbor's books.
import csv
import time { Year }
import server/backend { Staff }
import server/http { Request }
import server/sheets
import server/verbs { Verbs }
import ./credits
import ./state { database }

pub fn add_route(edit router: backend.Router) {
  router.read("GET /downloads/credits/:season", (staff: Staff, request: Request, season: Year) => {
    accounts = database.members()
    database.read(request, db => {
      currency = db.settings?.currency else :usd
      var sheet = csv.Writer.for_people(',', [:words, :words, :words, :general, :general, :general])
      sheet.write_row([
        "Owner",
        "Email",
        "Berth",
        "Nights away",
        "Nights that earned",
        "Credit ({currency.code})",
      ])
      for row in credits.summary(db, staff, season).owners {
        email = accounts.get(row.owner_id)?.name else panic("every owner has an account")
        sheet.write_row([
          row.owner,
          email,
          row.berth,
          "{row.nights_away}",
          "{row.earning_nights}",
          "{row.credit}",
        ])
      }

      sheets.download("credits-{season}.csv", sheet)
    })
  })
}
