fn retried_at(times: [Duration]) -> RetryHistory {
  var history = RetryHistory()
  for at in times { history.add(at) }
  history
}

test "the last two retries may be heard of at once, or booked out of order" {
  expect retried_at([1s, 5s, 5s]) == RetryHistory { count: 3, previous: 5s, last: 5s }
  expect retried_at([1s, 5s, 4s]) == RetryHistory { count: 3, previous: 4s, last: 5s }
}

test "a copy that has been retried itself keeps the last two retries of either file" {
  var history = retried_at([7s])
  history.inherit(retried_at([1s, 2s, 3s]), is_retry: false, heard_at: 9s)
  expect history == RetryHistory { count: 3, previous: 3s, last: 7s }
}

test "a copy's retry is heard of once, however late its original goes" {
  original = retried_at([1s, 2s])
  var history = RetryHistory()
  for heard_at in [3s, 1h] { history.inherit(original, is_retry: true, heard_at) }
  expect history == retried_at([1s, 2s, 3s])
}
