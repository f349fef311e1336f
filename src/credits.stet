// What each owner has earned in a season, which is a calendar year.
import calls
import fields
import time { Date, Year }
import server/backend { Now, Staff, User }
import ../share/rebate { Money, Tally }
import ./account
import ./state { credited_to, OpenedNotice, State, StatementLine }

// `lines` has the latest night first. `open_nights` counts the accepted nights that may still earn.
pub data Statement {
  owner: Text,
  season: Year,
  credit: Money,
  lines: List<StatementLine>,
  open_nights: Int,
}

// Each of these gives the current season unless it's asked for another.
export query mine(user: User, db: State, now: Now, season: Year?) -> Statement {
  statement(db, user.id, db.own_notices(user), season else db.today(now).year)
}

export query of_owner(
  staff: Staff,
  db: State,
  now: Now,
  owner_id: Text,
  season: Year?,
) -> Statement {
  if not db.names.has(owner_id) { fail calls.not_found("There's no such owner.") }
  statement(db, owner_id, db.notices_of(staff, owner_id), season else db.today(now).year)
}

fn statement(db: State, owner_id: Str, notices: [OpenedNotice], season: Year) -> Statement {
  claim result.credit.units == result.lines.sum(it => it.share.units)
  claim every line in result.lines {
    line.date.year == season and any opened in notices { db.is_line_of(line, opened.id) }
  }

  // No night is left out.
  claim every opened in notices {
    every date: Date {
      if date.year == season and db.has_counted(date, opened.id) {
        any line in result.lines { line.date == date }
      }
    }
  }

  all_seasons = all_lines(db, notices)
  lines = all_seasons.filter(it => it.date.year == season).sorted_by(it => it.date).reversed()
  prove every it in all_seasons {
    if it.date.year == season { lines.has(it) }
  }

  accepted = notices.filter(opened => opened.notice.decision?.verdict == :accepted)
  Statement {
    owner: account.name_of(db, owner_id),
    season,
    credit: lines.sum(it => it.share),
    lines,
    open_nights: accepted
      .flat_map(opened => db.nights_of(opened))
      .count(night => night.year == season and not db.is_recorded(night)),
  }
}

fn all_lines(db: State, notices: [OpenedNotice]) -> List<StatementLine> {
  claim every it in result {
    any opened in notices { db.is_line_of(it, opened.id) }
  }

  claim every opened in notices { db.has_every_night(result, opened.id) }

  var lines = List<StatementLine>()
  for opened in notices { lines += db.lines_of(opened) }

  lines
}

// `nights_away` counts only those that are recorded.
pub data OwnerCredit {
  owner_id: Text,
  owner: Text,
  berth: Text,
  nights_away: Int = 0,
  earning_nights: Int = 0,
  credit: Money = 0,
}

pub OwnerCredit is fields.Fields

// `covered` is how many of the season's visitors stayed in a vacated berth.
pub data Season {
  year: Year,
  owners: List<OwnerCredit>,
  rebates: Money,
  visitors: Int,
  covered: Int,
}

// Lists everyone who has a berth now, or was away on one of the season's recorded nights.
export query season(staff: Staff, db: State, now: Now, season: Year?) -> Season {
  summary(db, staff, season else db.today(now).year)
}

pub fn summary(db: State, staff: Staff, year: Year) -> Season {
  claim result.owners.sum(it => it.credit.units) == result.rebates.units
  claim result.rebates.units
    == days_of(year).sum(date => db.tally(staff, date)?.rebate().units else 0)
  claim every owner in result.owners {
    owner.credit.units
      == days_of(year).sum(date => credited_to(owner.owner_id, db.portions(staff, date)))
  }

  var owners = Map.of(db.berth_holders(staff), id => (copy id, no_credit(db, staff, id)))
  var tallies = List<Tally>()
  days = days_of(year)
  for day, date in days {
    invariant tallies.sum(it => it.rebate().units)
      == days[..day].sum(it => db.tally(staff, it)?.rebate().units else 0)
    invariant every id, owner in owners { owner.owner_id == id }
    invariant every id: Text {
      (owners.get(id)?.credit.units else 0)
        == days[..day].sum(it => credited_to(id, db.portions(staff, it)))
    }

    invariant owners.values().sum(it => it.credit.units) == tallies.sum(it => it.rebate().units)

    tally = db.tally(staff, date) else continue
    portions = db.portions(staff, date)
    for done, portion in portions {
      invariant every id, owner in owners { owner.owner_id == id }
      invariant every id: Text {
        (owners.get(id)?.credit.units else 0)
          == days[..day].sum(it => credited_to(id, db.portions(staff, it)))
            + credited_to(id, portions[..done])
      }

      invariant owners.values().sum(it => it.credit.units)
        == tallies.sum(it => it.rebate().units) + portions[..done].sum(it => it.share.units)

      edit owner = owners.get_or_insert(portion.owner_id, no_credit(db, staff, portion.owner_id))
      owner.nights_away += 1
      if portion.share > 0 { owner.earning_nights += 1 }
      owner.credit += portion.share
    }

    tallies.push(tally)
  }

  Season {
    year,
    owners: owners.values().sorted_by(it => it.owner),
    rebates: tallies.sum(tally => tally.rebate()),
    visitors: tallies.sum(tally => Int(tally.visitors)),
    covered: tallies.sum(tally => Int(tally.covered())),
  }
}

fn no_credit(db: State, staff: Staff, owner_id: Str) -> OwnerCredit {
  berth = db.berth_of(staff, owner_id)?.name else ""
  OwnerCredit { owner_id, owner: account.name_of(db, owner_id), berth }
}

fn days_of(year: Year) -> List<Date> {
  Date { year, month: 1, day: 1 }.through(Date { year, month: 12, day: 31 })
}
