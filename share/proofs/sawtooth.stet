// Lemmas about a chart's teeth.
part of sawtooth

proof fn has_every_day(history: History, pace: Pace?, drawn: [Tooth]) {
  require drawn.map(tooth => tooth.haul) == history.days
  require every tooth in drawn { has_right_height(history.days, pace, tooth) }
  claim is_chart_of(history.days, pace, drawn)
}

pub proof fn same_chart(hauls: [Haul], others: [Haul], pace: Pace?, drawn: [Tooth]) {
  require rates.agree(hauls, others) and are_right(hauls, pace, drawn)
  claim are_right(others, pace, drawn)
  claim every day: DayNumber { is_shown(others, drawn, day) == is_shown(hauls, drawn, day) }

  prove every tooth in drawn { has_right_height(others, pace, tooth) }
}

proof fn left_within_is_right(hauls: [Haul], stretch: Buildup, day: DayNumber, collected: Int) {
  require stretch.from < day < stretch.to and collected == rates.collected(hauls, stretch.from, day)
  claim if left_within(stretch, day, collected) returns left {
    is_left_within(hauls, stretch, day, left)
  }
}
