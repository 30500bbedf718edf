// Lemmas about a chart's teeth.
part of sawtooth

proof fn has_every_day(history: History, pace: Pace?, drawn: [Tooth]) {
  require drawn.map(tooth => tooth.haul) == history.days
  require every tooth in drawn { has_right_height(history.days, pace, tooth) }
  claim is_chart_of(history.days, pace, drawn)
}

pub proof fn same_chart(hauls: [Haul], others: [Haul], pace: Pace?, drawn: [Tooth]) {
  require rates.agree(hauls, others) and are_right(hauls, pace, drawn)
  claim are_right(others, pace, drawn)
  claim every day: DayNumber { is_shown(others, drawn, day) == is_shown(hauls, drawn, day) }

  prove every tooth in drawn { has_right_height(others, pace, tooth) } by {
    same_height(hauls, others, pace, tooth)
  }
}

proof fn same_height(hauls: [Haul], others: [Haul], pace: Pace?, tooth: Tooth) {
  require rates.agree(hauls, others) and has_right_height(hauls, pace, tooth)
  claim has_right_height(others, pace, tooth)
}
