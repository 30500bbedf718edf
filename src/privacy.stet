// Proves that a query tells an outsider nothing. Nothing calls this code.
import calls { CallError }
import extra/data_table { Query }
import server/backend { Now, User }
import ./access
import ./blocks
import ./change_log
import ./crew
import ./litter
import ./merging
import ./neighborhoods
import ./report_log
import ./reports
import ./state { State }

// Every query about one neighborhood, apart from `crew.welcome`, which takes its link. Add a case
// for each new one.
pub type Question =
  | summary
  | today
  | roster
  | block_list
  | overview
  | record(block_id: Text)
  | log(block_id: Text?, query: Query)
  | report(report_id: Text)
  | changes(number: Int, size: Int)
  | merge_preview(double_id: Text, kept_id: Text)

fn ask(user: User, db: State, now: Now, id: Text, question: Question) {
  match question {
    :summary => _ = neighborhoods.one(user, db, id)
    :today => _ = neighborhoods.today(user, db, now, id)
    :roster => _ = crew.list(user, db, id)
    :block_list => _ = blocks.list(user, db, id)
    :overview => _ = litter.overview(user, db, now, id)
    :record(block_id) => _ = litter.record(user, db, now, id, block_id)
    :log(block_id, query) => _ = report_log.page(user, db, id, block_id, query)
    :report(report_id) => _ = reports.current(user, db, id, report_id)
    :changes(number, size) => _ = change_log.page(user, db, id, number, size)
    :merge_preview(double_id, kept_id) => _ = merging.preview(user, db, now, id, double_id, kept_id)
  }
}

// The refusal is a constant, so it doesn't even tell them whether the neighborhood exists.
pub fn outsider_is_told_nothing(
  user: User,
  db: State,
  now: Now,
  id: Text,
  question: Question,
) -> Bool fails nothing {
  claim result

  if db.crew.has((id, user.id)) { return true }
  ask(user, db, now, id, question) catch refusal {
    return refusal is CallError(told) and told == calls.not_found(access.not_in_crew)
  }

  false
}
