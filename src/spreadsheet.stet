// A neighborhood's reports as a CSV file, to keep or to show to the city.
import csv
import error
import server/backend { User }
import server/http { Request }
import server/sheets
import ./access { Member }
import ./account
import ./state { database, State }

pub fn download(user: User, request: Request, id: Str) -> http.Response {
  database.read(request, db => {
    member = access.member(db, user, id) catch _ { fail error.not_found() }
    sheets.download("litter-reports.csv", report_sheet(db, member))
  })
}

fn report_sheet(db: State, member: Member) -> csv.Writer {
  blocks = access.blocks(db, member)
  var sheet = csv.Writer.for_people(',', [:general, :words, :general, :general, :words, :words])
  sheet.write_row(["Date", "Block", "Pieces", "Left fully clean", "Volunteer", "Note"])
  dated = access.reports(db, member).map((report_id, summary) => (summary.date, report_id))
  for (_, report_id) in dated.sorted_by(it => it.0) {
    report = access.listed_report(db, member, report_id)
    sheet.write_row([
      "{report.date}",
      blocks.get(report.block_id)?.name else panic("a block that has reports isn't deleted"),
      "{report.pieces}",
      if report.is_full { "yes" } else { "no" },
      account.name_of(db, report.author_id),
      report.note,
    ])
  }

  sheet
}
