import json

test "a scrap counts as neither while it's in the air, and then as one or the other" {
  var logbook = Logbook()
  first = logbook.record_drop()
  expect logbook.tally(first) == Tally { catches: 0, misses: 0 }
  second = logbook.record_drop()
  expect logbook.tally(second) == Tally { catches: 0, misses: 1 }
  logbook.record_catch(second)
  expect logbook.tally(none) == Tally { catches: 1, misses: 1 }
}

test "a scrap can't be caught twice, or caught without being dropped" {
  var logbook = Logbook()
  scrap = logbook.record_drop()
  for number in [scrap, scrap, 1, -1] { logbook.record_catch(number) }
  expect logbook.tally(none) == Tally { catches: 1, misses: 0 }
}

test "a worse flight doesn't take feathers away, and they survive being saved" {
  var logbook = Logbook()
  logbook.award(:narrows, 2)
  logbook.award(:narrows, 1)
  saved = json.decode<Logbook>(json.encode(logbook))
  expect saved.feathers(:narrows) == 2 and saved.feathers(:downtown) == 0
}

// Feathers are saved under a lesson's name, so renaming a lesson would lose them.
test "a logbook that's already been saved keeps its entries and every lesson's feathers" {
  saved = json.decode<Logbook>("""
    \{"ends": ["caught", "missed", "missed"], "feathers_by_lesson": \{
      "sideways_look": 3, "other_eye": 2, "restless_scrap": 1, "out_of_sight": 3, "narrows": 2,
      "change_of_eye": 1, "long_stoop": 3, "downtown": 2, "open_sky": 1
    }}
    """)

  expect saved.tally(none) == Tally { catches: 1, misses: 2 }
  expect Lesson.all.map(lesson => saved.feathers(lesson)) == [3, 2, 1, 3, 2, 1, 3, 2, 1]
}
