// A neighborhood's reports and its street changes as CSV files, to keep or to show to the city.
import csv
import error
import server/backend { User }
import server/http { Request }
import server/sheets
import ../share/digits
import ../share/periods
import ../share/rates { Buildup }
import ./access { Member }
import ./account
import ./change_log { ListedChange }
import ./state { database, State }

pub fn download(user: User, request: Request, id: Str) -> http.Response {
  database.read(request, db => {
    member = access.member(db, user, id) catch _ { fail error.not_found() }
    sheets.download("litter-reports.csv", report_sheet(db, member))
  })
}

fn report_sheet(db: State, member: Member) -> csv.Writer {
  blocks = access.blocks(db, member)
  var sheet = csv.Writer.for_people(',', [:general, :words, :general, :general, :words, :words])
  sheet.write_row(["Date", "Block", "Pieces", "Left fully clean", "Volunteer", "Note"])
  dated = access.reports(db, member).map((report_id, summary) => (summary.date, report_id))
  for (_, report_id) in dated.sorted_by(it => it.0) {
    report = access.listed_report(db, member, report_id)
    sheet.write_row([
      "{report.date}",
      blocks.get(report.block_id)?.name else panic("a block that has reports isn't deleted"),
      "{report.pieces}",
      if report.is_full { "yes" } else { "no" },
      account.name_of(db, report.author_id),
      report.note,
    ])
  }

  sheet
}

pub fn download_changes(user: User, request: Request, id: Str) -> http.Response {
  database.read(request, db => {
    member = access.member(db, user, id) catch _ { fail error.not_found() }
    sheets.download("street-changes.csv", change_sheet(change_log.all(db, member)))
  })
}

fn change_sheet(listed: [ListedChange]) -> csv.Writer {
  var sheet = csv.Writer.for_people(',', [:general, :words, :general, :words])
  sheet.write_row([
    "Date", "Block", "Retired", "Street change",
    "Pieces before", "Days before", "Pieces a day before",
    "Pieces after", "Days after", "Pieces a day after",
    "Result",
  ])
  for row in listed {
    (details, comparison) = (row.change.details, row.change.comparison)
    var cells: List<Text> = [
      "{details.date}",
      row.block,
      if row.is_retired { "yes" } else { "no" },
      details.label,
    ]
    cells += period_cells(comparison.before) + period_cells(comparison.after)
    cells.push(comparison.verdict().words())
    sheet.write_row(cells)
  }

  sheet
}

// The rate is left blank if the period isn't measured.
fn period_cells(period: Buildup?) -> List<Text> {
  rate = periods.measured(period).map(known => digits.plain(known)) else ""
  ["{period?.pieces else 0}", "{period?.days() else 0}", rate]
}
