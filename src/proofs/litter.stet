// Lemmas that carry what's known of a block's history back to its saved reports.
part of litter

proof fn reading_follows_reports(
  db: State,
  id: Text,
  block_id: Text,
  history: History,
  sent: Reading,
) {
  require is_history_of(db, id, block_id, history.days) and sent.has_figures_of(history.days)
  require sawtooth.is_chart_since(history.days, sent.pace(), sent.teeth, sent.today - 150)
  require sent.changes == days_in(access.saved_changes(db, id, block_id))
  claim is_recent_reading(db, id, block_id, sent)

  prove every saved: Map<Text, ReportSummary> {
    if rates.agree(history.days, hauls_in(saved)) {
      sent.has_figures_of(hauls_in(saved))
        and sawtooth.is_chart_since(hauls_in(saved), sent.pace(), sent.teeth, sent.today - 150)
    }
  } by {
    readings.same_figures(history.days, hauls_in(saved), sent)
    sawtooth.same_chart(history.days, hauls_in(saved), sent.pace(), sent.teeth)
  }
}

proof fn record_follows_reports(db: State, id: Text, history: History, sent: BlockRecord) {
  require is_history_of(db, id, sent.block.id, history.days)
    and sent.reading.has_figures_of(history.days)
  require sawtooth.is_chart_of(history.days, sent.reading.pace(), sent.reading.teeth)
    and rates.are_stretches(history.days, sent.stretches)

  spec changes = access.saved_changes(db, id, sent.block.id)

  require sent.reading.changes == days_in(changes)
    and are_compared(history.days, changes, sent.changes)

  claim is_record_of(db, id, sent)

  prove every saved: Map<Text, ReportSummary> {
    if rates.agree(history.days, hauls_in(saved)) {
      sent.reading.has_figures_of(hauls_in(saved))
        and sawtooth.is_chart_of(hauls_in(saved), sent.reading.pace(), sent.reading.teeth)
        and rates.are_stretches(hauls_in(saved), sent.stretches)
        and are_compared(hauls_in(saved), changes, sent.changes)
    }
  } by {
    readings.same_figures(history.days, hauls_in(saved), sent.reading)
    sawtooth.same_chart(history.days, hauls_in(saved), sent.reading.pace(), sent.reading.teeth)
  }
}
