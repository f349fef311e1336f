// A season's credits as a spreadsheet, for whoever does the harbor's books.
import csv
import time { Year }
import server/backend { Staff }
import server/http { Request }
import server/sheets
import server/verbs { Verbs }
import ./credits
import ./state { database }

pub fn add_route(edit router: backend.Router) {
  router.read("GET /downloads/credits/:season", (staff: Staff, request: Request, season: Year) => {
    database.read(request, db => {
      currency = db.settings?.currency else :usd
      var sheet = csv.Writer.for_people(',', [:words, :words, :general, :general, :general])
      sheet.write_row([
        "Owner",
        "Berth",
        "Nights away",
        "Nights that earned",
        "Credit ({currency.code})",
      ])
      for row in credits.summary(db, staff, season).owners {
        sheet.write_row([
          row.owner,
          row.berth,
          "{row.nights_away}",
          "{row.earning_nights}",
          "{row.credit}",
        ])
      }

      sheets.download("credits-{season}.csv", sheet)
    })
  })
}
