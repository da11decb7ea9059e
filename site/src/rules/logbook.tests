import json

test "a scrap counts as neither while it's in the air, and then as one or the other" {
  var logbook = Logbook()
  first = logbook.record_drop()
  expect logbook.tally(first) == Tally { catches: 0, misses: 0 }
  second = logbook.record_drop()
  expect logbook.tally(second) == Tally { catches: 0, misses: 1 }
  logbook.record_catch(second)
  expect logbook.tally(none) == Tally { catches: 1, misses: 1 }
}

test "a scrap can't be caught twice, or caught without being dropped" {
  var logbook = Logbook()
  scrap = logbook.record_drop()
  for number in [scrap, scrap, 1, -1] { logbook.record_catch(number) }
  expect logbook.tally(none) == Tally { catches: 1, misses: 0 }
}

test "a worse flight doesn't take feathers away, and they survive being saved" {
  var logbook = Logbook()
  logbook.award(:narrows, 2)
  logbook.award(:narrows, 1)
  saved = json.decode<Logbook>(json.encode(logbook))
  expect saved.feathers(:narrows) == 2 and saved.feathers(:downtown) == 0
}
