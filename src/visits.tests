import ./helpers { span, train }

fn minute_long_chain(start: Duration) -> Chain { Chain { pulses: train(start, 5s, 13), beats: 12 } }

test "a pause of over ten minutes starts a new visit" {
  visits = group("dune", [0m, 11m, 22m + 1ms].map(start => minute_long_chain(start)))
  expect visits.map(visit => visit.span) == [span(0m, 12m), span(22m + 1ms, 23m + 1ms)]
  expect visits.map(visit => visit.pulses().size) == [26, 13]
}

test "a chain inside another doesn't cut the visit short" {
  long = Chain { pulses: train(0s, 5s, 121), beats: 120 }
  expect group("dune", [long, minute_long_chain(2s)]).map(visit => visit.span) == [span(0m, 10m)]
}
