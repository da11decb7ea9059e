import json
import ./courses
import ./flight { Outcome }
import ./pilot { fly_spiral }
import ./review { Review }

const catching = Review(courses.sideways_look, fly_spiral(courses.sideways_look, 1, :left))

fn drop(edit logbook: Logbook, scrap: ScrapId, lesson: Lesson) {
  logbook.record_all([Attempt(scrap, lesson, 0)])
}

fn ended(scrap: ScrapId, outcome: Outcome, lesson: Lesson, launched_at: Int = 0) -> Attempt {
  var review = copy catching, attempt = Attempt(scrap, lesson, launched_at)
  review.flight.outcome = outcome
  attempt.end(review)
  attempt
}

fn record(
  edit logbook: Logbook,
  scrap: ScrapId,
  outcome: Outcome,
  lesson: Lesson = :sideways_look,
) {
  logbook.record_all([ended(scrap, outcome, lesson)])
}

test "a scrap counts as neither while it's in the air, and then as one or the other" {
  var logbook = Logbook()
  (first, second) = (ScrapId(7), ScrapId(3))
  drop(edit logbook, first, :sideways_look)
  expect logbook.tally(first) == Tally { catches: 0, misses: 0 }
  drop(edit logbook, second, :sideways_look)
  expect logbook.tally(second) == Tally { catches: 0, misses: 1 }
  record(edit logbook, second, :caught)
  expect logbook.tally(none) == Tally { catches: 1, misses: 1 }
}

test "a scrap can't be caught twice, even if its drop was lost" {
  var logbook = Logbook()
  if each(true, false) { drop(edit logbook, ScrapId(7), :sideways_look) }
  for _ in 0..2 { record(edit logbook, ScrapId(7), :caught) }
  expect logbook.tally(none) == Tally { catches: 1, misses: 0 }
}

test "a scrap whose entry was lost doesn't take over another's" {
  var logbook = json.decode<Logbook>(`{"ends":["missed"]}`)
  drop(edit logbook, ScrapId(1), :sideways_look)
  expect logbook.tally(ScrapId(0)) == Tally { catches: 0, misses: 2 }
  record(edit logbook, ScrapId(0), :caught)
  record(edit logbook, ScrapId(1), :missed(:fell))
  expect logbook.ends == [:missed, :missed, :caught]
  expect json.decode<Logbook>(json.encode(logbook)) == logbook
}

test "a worse flight doesn't take feathers away, and they survive being saved" {
  var logbook = Logbook()
  logbook.award(:narrows, 2)
  logbook.award(:narrows, 1)
  saved = json.decode<Logbook>(json.encode(logbook))
  expect saved.feathers(:narrows) == 2 and saved.feathers(:downtown) == 0
}

// Feathers are saved under a lesson's name, so renaming a lesson would lose them.
test "a logbook that's already been saved keeps its entries and every lesson's feathers" {
  saved = json.decode<Logbook>("""
    \{"ends": ["caught", "missed", "missed"], "feathers_by_lesson": \{
      "sideways_look": 3, "other_eye": 2, "restless_scrap": 1, "out_of_sight": 3, "narrows": 2,
      "change_of_eye": 1, "long_stoop": 3, "downtown": 2, "open_sky": 1
    }}
    """)

  expect saved.tally(none) == Tally { catches: 1, misses: 2 }
  expect Lesson.all.map(lesson => saved.feathers(lesson)) == [3, 2, 1, 3, 2, 1, 3, 2, 1]
  expect saved.run() == Run { current: 0, longest: 0 }
}

test "a run goes by the order of launch, whichever dive ends first" {
  (outcome, run) = each(
    (Outcome.caught, Run { current: 4, longest: 4 }),
    (Outcome.missed(:fell), Run { current: 2, longest: 2 }),
  )
  var logbook = Logbook()
  for number in 0..4 { drop(edit logbook, ScrapId(number), :open_sky) }
  for number in [3, 0, 2] {
    record(edit logbook, ScrapId(number), :caught, lesson: :open_sky)
  }

  expect logbook.run() == Run { current: 2, longest: 2 }
  record(edit logbook, ScrapId(1), outcome, lesson: :open_sky)
  expect logbook.run() == run and json.decode<Logbook>(json.encode(logbook)).run() == run
}

// Each dive is (is it in the open sky, is it caught, was its drop saved).
test "the run counts catches in a row in the open sky, and no other lesson's" (
  dives: List<(Bool, Bool, Bool)>,
) {
  var logbook = Logbook(), letters = ""
  for number, (is_open_sky, is_caught, is_saved) in dives {
    lesson = if is_open_sky { Lesson.open_sky } else { Lesson.narrows }
    if is_saved { drop(edit logbook, ScrapId(number), lesson) }
    record(
      edit logbook,
      ScrapId(number),
      if is_caught { :caught } else { :missed(:tower) },
      lesson: lesson,
    )
    if is_open_sky {
      letters.add(if is_caught { "c" } else { " " })
    }
  }

  runs = letters.split(' ').list().map(run => run.size)
  expect runs.last() == some(logbook.run().current) and runs.max() == some(logbook.run().longest)
}

test "a logbook whose run names an entry twice, or one that isn't there, can't be read" {
  entries = each("0", "1", "-1", "0,0")
  saved = json.try_decode<Logbook>(`{"ends":["caught"],"open_sky_entries":[` + entries + "]}")
  expect (saved is not none) == (entries == "0")
}

// Each dive is (which of two tabs flew it, is it in the open sky, is it caught, is there room).
test "however late two tabs save, each scrap counts once, and the run is in order of launch" (
  dives: List<(Bool, Bool, Bool, Bool)>,
) {
  var logbook = Logbook(), unsaved: List<List<Attempt>> = [[], []], letters = "", longest = 0
  for number, (side, is_open_sky, is_caught, has_room) in dives {
    lesson = if is_open_sky { Lesson.open_sky } else { Lesson.narrows }
    outcome = if is_caught { Outcome.caught } else { Outcome.missed(:fell) }
    unsaved[Int(side)].push(ended(ScrapId(number), outcome, lesson, launched_at: number))
    if has_room { logbook.record_all(replace(edit unsaved[Int(side)], [])) }
    if is_open_sky {
      letters.add(if is_caught { "c" } else { " " })
    }

    longest = max(longest, logbook.run().longest)
  }

  for attempts in unsaved {
    logbook = json.decode<Logbook>(json.encode(logbook))
    for _ in 0..2 { logbook.record_all(attempts) }
    if logbook.ends.size < dives.size { longest = max(longest, logbook.run().longest) }
  }

  catches = dives.count(dive => dive.2)
  expect logbook.tally(none) == Tally { catches, misses: dives.size - catches }
  expect (logbook.feathers(:narrows) == 3) == dives.any(dive => dive.2 and not dive.1)

  // The longest is the real one, unless a longer was on record while some misses were unsaved.
  runs = letters.split(' ').list().map(run => run.size)
  expect runs.last() == some(logbook.run().current)
  expect (runs + [longest]).max() == some(logbook.run().longest)
}

test "a late catch doesn't join a run across a miss that's saved with it" {
  var logbook = Logbook()
  attempts = List.filled_by(4, number => {
    outcome = if number == 2 { Outcome.missed(:fell) } else { Outcome.caught }
    ended(ScrapId(number), outcome, :open_sky, launched_at: number)
  })

  logbook.record_all([attempts[0], attempts[3]])
  logbook.record_all(attempts[1..3])
  expect logbook.run() == Run { current: 1, longest: 2 }
}

test "a miss ends the run though the clock has been set back, or the run has no times" {
  var logbook = json.decode<Logbook>(`{"ends":["caught"],"open_sky_entries":[0]}`)
  logbook.record_all([ended(ScrapId(1), :caught, :open_sky, launched_at: 900)])
  logbook.record_all([Attempt(ScrapId(2), :open_sky, logbook.next_launch_time(5))])
  expect logbook.run() == Run { current: 0, longest: 2 }
}

test "a logbook is saved with the names that it has always had" {
  var logbook = Logbook()
  for number, outcome in [Outcome.caught, Outcome.missed(:fell)] {
    logbook.record_all([ended(ScrapId(number), outcome, :open_sky, launched_at: 100 + number)])
  }

  expect json.encode(logbook)
    == `{"ends":["caught","missed"],"ids":[0,1],"feathers_by_lesson":{"open_sky":3},`
      + `"open_sky_entries":[0,1],"launch_times":[[0,100],[1,101]],"longest_before":1}`
}
