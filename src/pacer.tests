test "the first loss is reported at once, and later ones together after ten seconds" {
  var pacer = Pacer()
  start = Clock.monotonic()
  expect pacer.take_report(0, start) is none
  expect pacer.take_report(2, start) == 2
  expect pacer.take_report(5, start + 9s) is none
  expect pacer.take_report(11, start + 10s) == 9
  expect pacer.take_report(11, start + 1m) is none
}
