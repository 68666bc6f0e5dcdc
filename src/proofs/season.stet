// Shows that the two medians bound the true one.
part of season

spec fn are_in_order(lengths: [Duration]) -> Bool {
  every j, later in lengths {
    every i in 0..j { lengths[i] <= later }
  }
}

// An end that nobody saw is never taken as known. `actual` is how long each bird really stayed, and
// `ranked` is those lengths in order.
pub proof fn medians_bound_the_truth(
  summary: Stopped,
  stopped: [Stay],
  actual: [Duration],
  ranked: [Duration],
) {
  require summary.sums_up(stopped), actual.size == stopped.size
  require every i, stay in stopped {
    stay.least <= actual[i] and if stay.most is :known(most) { actual[i] <= most }
  }

  require is_permutation(ranked, actual), are_in_order(ranked)

  spec lower = ranked[(actual.size - 1) / 2]
  spec upper = ranked[actual.size / 2]
  claim summary.median_least.lower <= lower and summary.median_least.upper <= upper
  claim if summary.median_most is some(most) { lower <= most.lower and upper <= most.upper }

  ranks_in_order(actual, ranked, (actual.size - 1) / 2)
  ranks_in_order(actual, ranked, actual.size / 2)
  least_is_no_longer(stopped, actual, summary.median_least.lower)
  least_is_no_longer(stopped, actual, summary.median_least.upper)
  if summary.median_most is some(most) {
    most_is_no_shorter(stopped, actual, most.lower)
    most_is_no_shorter(stopped, actual, most.upper)
    rank_is_at_most(actual, (actual.size - 1) / 2, lower, most.lower)
    rank_is_at_most(actual, actual.size / 2, upper, most.upper)
  }
}

proof fn ranks_in_order(lengths: [Duration], ranked: [Duration], rank: Int) {
  require is_permutation(ranked, lengths), 0 <= rank < ranked.size
  require are_in_order(ranked)

  claim has_rank(lengths, rank, ranked[rank])
}

proof fn rank_is_at_most(lengths: [Duration], rank: Int, value: Duration, limit: Duration) {
  require has_rank(lengths, rank, value), rank < lengths.count(each => each <= limit)
  claim value <= limit
}

proof fn least_is_no_longer(stopped: [Stay], actual: [Duration], limit: Duration) {
  require actual.size == stopped.size, every i, stay in stopped { stay.least <= actual[i] }
  claim actual.count(each => each < limit)
    <= stopped.map(stay => stay.least).count(each => each < limit)
}

proof fn most_is_no_shorter(stopped: [Stay], actual: [Duration], limit: Duration) {
  require actual.size == stopped.size
  require every i, stay in stopped {
    if stay.most is :known(most) { actual[i] <= most }
  }

  claim stopped.filter_map(stay => stay.most.length()).count(each => each <= limit)
    <= actual.count(each => each <= limit)
}
