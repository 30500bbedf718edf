// Turns a block's hauls into the rate at which it gets dirty again.
part proofs/rates

import time { DayNumber }

// What was collected on a day, and whether the block was left fully clean.
pub data Haul { day: DayNumber, pieces: Size, is_full: Bool }

// The litter that built up from one full cleaning to a later one. `pieces` is everything that was
// collected after the day `from`, through the day `to`. It's a stretch if no full cleaning comes
// between them. A period, or a block's rate, is one or more stretches joined end to end.
pub data Buildup { from: DayNumber, to: DayNumber, pieces: Size } where from < to

pub fn Buildup.days(self) -> Int { @to - @from }

pub fn Buildup.per_day(self) -> F64 { F64(@pieces) / F64(@days()) }

// Rates are compared as fractions, since `per_day` rounds.
pub fn Buildup.is_slower_than(self, other: Buildup) -> Bool {
  i128(@pieces) * other.days() < i128(other.pieces) * @days()
}

// The buildup from a block's first full cleaning to its latest. The hauls may be in any order.
pub fn overall(hauls: [Haul]) -> Buildup? {
  // There's a rate just when the block has been fully cleaned on two different days.
  claim (result is not none) == any a in hauls {
    any b in hauls { a.is_full and b.is_full and a.day < b.day }
  }

  // It runs from the first full cleaning to the last.
  claim if result is some(rate) {
    is_cleaned_on(hauls, rate.from) and is_cleaned_on(hauls, rate.to) and every haul in hauls {
      if haul.is_full { rate.from <= haul.day <= rate.to }
    }
  }

  claim if result is some(rate) { rate.pieces == collected(hauls, rate.from, rate.to) }
  claim every rate: Buildup { (result == rate) == is_rate(hauls, rate) }

  cleanings = hauls.filter(haul => haul.is_full)
  first = try cleanings.min_by(haul => haul.day)
  last = try cleanings.max_by(haul => haul.day)
  if first.day == last.day { return none }

  var pieces: Size = 0
  for haul in hauls {
    if haul.day > first.day and haul.day <= last.day { pieces += haul.pieces }
  }

  Buildup { from: first.day, to: last.day, pieces }
}

// A block's hauls in order, with one for each day that had any. Reports have no time of day, so
// this keeps the order in which they were typed from mattering.
pub type History { pub readonly days: List<Haul> }
  claim every j in 0..@days.size {
    every i in 0..j { @days[i].day < @days[j].day }
  }

pub fn History.new(hauls: [Haul]) -> History {
  // No piece and no full cleaning is lost, added or moved to another day.
  claim agree(result.days, hauls)

  in_order = hauls.sorted_by(it => it.day)
  var days = List<Haul>()
  for at, haul in in_order {
    invariant every from: Int {
      every to: Int {
        collected(days, from, to) == collected(in_order[..at], from, to)
      }
    }

    invariant every day: Int {
      is_cleaned_on(days, day) == is_cleaned_on(in_order[..at], day)
    }

    invariant days.is_empty() or (at > 0 and days[days.size - 1].day == in_order[at - 1].day)

    if days.last() is some(last) and last.day == haul.day {
      days[days.size - 1] = last.together_with(haul)
    } else {
      days.push(haul)
    }
  }

  History { days }
}

fn Haul.together_with(self, other: Haul) -> Haul {
  Haul { day: @day, pieces: @pieces + other.pieces, is_full: @is_full or other.is_full }
}

// The day of the last full cleaning.
pub fn History.cleaned_on(self) -> DayNumber? {
  claim match result {
    some(last) => is_last_cleaning(@days, last)
    none => every day: Int { not is_cleaned_on(@days, day) }
  }

  @days.last_where(haul => haul.is_full)?.day
}

// The stretches from each full cleaning to the next, oldest first.
pub fn History.stretches(self) -> List<Buildup> {
  claim are_stretches(@days, result)

  // Together they have all of the rate's days and pieces.
  claim if overall(@days) returns none { result.is_empty() }
  claim if overall(@days) returns some(rate) {
    result.first()?.from == rate.from
      and result.last()?.to == rate.to
      and result.sum(stretch => Int(stretch.pieces)) == rate.pieces
  }

  var stretches = List<Buildup>(), cleaned_on: DayNumber? = none, pieces: Size = 0
  for at, haul in @days {
    invariant if cleaned_on is some(start) {
      pieces == collected_after(@days[..at], start)
        and every i in at..@days.size { start < @days[i].day }
    }

    invariant match cleaned_on {
      some(start) => is_cleaned_on(@days, start)
        and (stretches.last()?.to else start) == start
        and every i in 0..at {
          if @days[i].is_full {
            (stretches.first()?.from else start) <= @days[i].day <= start
          }
        }
      none => stretches.is_empty() and every i in 0..at { not @days[i].is_full }
    }

    invariant every stretch in stretches { is_stretch(@days, stretch) }
    invariant every i in 0..at {
      if @days[i].is_full and @days[i].day != cleaned_on {
        any stretch in stretches { stretch.from == @days[i].day }
      }
    }

    pieces += haul.pieces
    if haul.is_full {
      if cleaned_on is some(from) {
        prove pieces == collected(@days, from, haul.day)
        prove is_stretch(@days, Buildup { from, to: haul.day, pieces })
        stretches.push(Buildup { from, to: haul.day, pieces })
      }

      cleaned_on = haul.day
      pieces = 0
    }
  }

  proof joined_stretches_add_up(@days, stretches)
  stretches
}

// ## The brief's words, for the claims

pub spec fn collected(hauls: [Haul], after_day: Int, through_day: Int) -> Int {
  hauls.sum(haul => if after_day < haul.day <= through_day { Int(haul.pieces) } else { 0 })
}

pub spec fn is_cleaned_on(hauls: [Haul], day: Int) -> Bool {
  hauls.count(haul => haul.is_full and haul.day == day) > 0
}

pub spec fn is_first_cleaning(hauls: [Haul], first: Int) -> Bool {
  is_cleaned_on(hauls, first) and every day: Int {
    if day < first { not is_cleaned_on(hauls, day) }
  }
}

pub spec fn is_last_cleaning(hauls: [Haul], last: Int) -> Bool {
  is_cleaned_on(hauls, last) and every day: Int {
    if day > last { not is_cleaned_on(hauls, day) }
  }
}

pub spec fn has_pickup_on(hauls: [Haul], day: Int) -> Bool {
  is_cleaned_on(hauls, day) or collected(hauls, day - 1, day) > 0
}

// Whether `total` stands for all of its day's hauls.
pub spec fn is_whole_day(hauls: [Haul], total: Haul) -> Bool {
  total.pieces == collected(hauls, total.day - 1, total.day)
    and total.is_full == is_cleaned_on(hauls, total.day)
}

pub spec fn agree(hauls: [Haul], others: [Haul]) -> Bool {
  (every day: Int { is_cleaned_on(hauls, day) == is_cleaned_on(others, day) }) and every from: Int {
    every to: Int { collected(hauls, from, to) == collected(others, from, to) }
  }
}

// From the first full cleaning through the last.
pub spec fn is_rate(hauls: [Haul], rate: Buildup) -> Bool {
  is_between_cleanings(hauls, rate) and every day: Int {
    if is_cleaned_on(hauls, day) { rate.from <= day <= rate.to }
  }
}

// From one full cleaning through the next.
pub spec fn is_stretch(hauls: [Haul], stretch: Buildup) -> Bool {
  is_between_cleanings(hauls, stretch) and every day: Int {
    if is_cleaned_on(hauls, day) { not (stretch.from < day < stretch.to) }
  }
}

// Each begins where the one before it ended, and every full cleaning but the last begins one.
pub spec fn are_stretches(hauls: [Haul], all: [Buildup]) -> Bool {
  (every stretch in all { is_stretch(hauls, stretch) })
    and (every i in 1..all.size { all[i - 1].to == all[i].from })
    and every day: Int {
      every later: Int {
        if is_cleaned_on(hauls, day) and is_cleaned_on(hauls, later) and day < later {
          any stretch in all { stretch.from == day }
        }
      }
    }
}

pub spec fn is_between_cleanings(hauls: [Haul], buildup: Buildup) -> Bool {
  is_cleaned_on(hauls, buildup.from)
    and is_cleaned_on(hauls, buildup.to)
    and buildup.pieces == collected(hauls, buildup.from, buildup.to)
}

spec fn collected_after(hauls: [Haul], day: Int) -> Int {
  hauls.sum(haul => if day < haul.day { Int(haul.pieces) } else { 0 })
}
