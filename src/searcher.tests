import ./parks { forward, plain_park }

test "a search goes on for as long as it's wanted, and a panic is told from there being none" {
  var job = Job()
  search = Search(plain_park())
  expect job.keep_to(none) is :idle and job.keep_to(search) is :running(_)
  job.hand_in(:panicked(search))
  expect job.keep_to(search) is :panicked(_) and job.unfinished() is none
  expect job.keep_to(none) is :idle and job.keep_to(search) is :running(_)
}

test "the ending of a search that was given up isn't taken for the next one's" {
  var job = Job()
  (first, next) = (Search(plain_park()), Search(Plan { ..plain_park(), moves: [forward(10)] }))
  _ = job.keep_to(first)
  _ = job.keep_to(next)
  job.hand_in(each(Progress.finished(first), Progress.panicked(first)))
  expect job.keep_to(next) is :running(_) and job.unfinished()?.kept == next.kept
}
