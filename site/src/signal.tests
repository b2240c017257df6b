test "a phone's clock may be wrong, and setting it back doesn't make old news current" {
  sent = Moment.epoch() + 100h
  heard = Heard { by_server: sent, by_phone: sent + each(-3h, 0s, 3h) }
  expect is_current(sent, heard, heard.by_phone + 9s)
  expect not is_current(sent, heard, heard.by_phone + 10s)
  expect not is_current(sent - 6s, heard, heard.by_phone + 4s)
  expect not is_current(sent, heard, heard.by_phone - 1h)
  expect is_current(sent + 1h, heard, heard.by_phone + 1h)
}
