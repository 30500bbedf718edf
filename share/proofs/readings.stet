// Lemmas for the claims on a reading and on the median.
part of readings

pub proof fn same_figures(hauls: [Haul], others: [Haul], reading: Reading) {
  require rates.agree(hauls, others) and reading.has_figures_of(hauls)
  claim reading.has_figures_of(others)
}

proof fn sorting_gives_rank(rated: [Buildup], in_order: [Buildup], rank: Int) {
  require is_permutation(in_order, rated) and in_order.sorted((a, b) => a.is_slower_than(b))
  require 0 <= rank < in_order.size
  claim has_rank(rated, in_order[rank], rank)

  rate = Fraction.of(in_order[rank])
  prove every other in in_order[rank..] { Fraction.of(other).is_at_least(rate) }
  prove every other in in_order[..rank + 1] { rate.is_at_least(Fraction.of(other)) }
  count_join(in_order[..rank], in_order[rank..], other => not Fraction.of(other).is_at_least(rate))
  count_join(
    in_order[..rank + 1],
    in_order[rank + 1..],
    other => rate.is_at_least(Fraction.of(other)),
  )
  prove has_rank(in_order, in_order[rank], rank)
}
