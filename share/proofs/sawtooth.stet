// Lemmas about a chart's teeth.
part of sawtooth

proof fn has_every_day(history: History, drawn: [Tooth]) {
  require drawn.map(tooth => tooth.haul) == history.days
  require every tooth in drawn { has_right_height(history.days, tooth) }
  claim is_chart_of(history.days, drawn)
}

pub proof fn same_chart(hauls: [Haul], others: [Haul], drawn: [Tooth]) {
  require rates.agree(hauls, others) and are_right(hauls, drawn)
  claim are_right(others, drawn)
  claim every day: DayNumber { is_shown(others, drawn, day) == is_shown(hauls, drawn, day) }

  prove every tooth in drawn { has_right_height(others, tooth) } by {
    same_height(hauls, others, tooth)
  }
}

proof fn same_height(hauls: [Haul], others: [Haul], tooth: Tooth) {
  require rates.agree(hauls, others) and has_right_height(hauls, tooth)
  claim has_right_height(others, tooth)
}
