// Her quickest catch in one lesson, and the text that it's saved as.
import crc { crc32 }
import json { Json }
import ./flight { Flight }
import ./lesson { Lesson }

// `flight` is none until she has made a catch there.
pub type Best { pub readonly lesson: Lesson, pub readonly flight: Flight? = none }
  // The claims name the open sky, and not `keeps_best`, so that they check that column too.
  claim if @flight is some(flight) { flight.outcome == :caught and @lesson != :open_sky }

  // Only a quicker catch replaces a best, even in a method that's added later.
  claim every method { @lesson == old @lesson }
  claim every method {
    identical(@flight, old @flight)
      or (@flight is some(now) and if old @flight is some(was) { now.track.size < was.track.size })
  }

pub Best is Json

pub fn Best.new(lesson: Lesson) -> Best {
  claim result.lesson == lesson and result.flight is none

  Best { lesson }
}

// Keeps a flight of this lesson if it's her best, and returns the one that it was judged against.
pub fn Best.judge(edit self, flight: Flight) -> Flight? {
  spec is_quicker = if old @flight is some(was) { flight.track.size < was.track.size }
  claim identical(result, old @flight)
  claim if flight.outcome == :caught and is_quicker and @lesson != :open_sky {
    identical(@flight, some(flight))
  } else {
    identical(self, old self)
  }

  earlier = copy @flight
  is_beaten = earlier.map(best => flight.ticks() < best.ticks()) else true
  if flight.is_catch() and is_beaten and @lesson.keeps_best { @flight = flight }
  earlier
}

// One changed digit would still read as a flight, though not one that she flew. So a checksum goes
// in front.
pub fn Best.saved_text(self) -> Text {
  body = json.encode(self)
  "{crc32(0, body)} {body}"
}

// It's none if the text is damaged, or is another lesson's.
pub fn read_best(lesson: Lesson, text: Str) -> Best? {
  claim if result is some(best) { best.lesson == lesson }

  (checksum, some(body)) = text.cut(' ') else return none
  if checksum != "{crc32(0, body)}" { return none }
  best = try json.try_decode<Best>(body)
  if best.lesson == lesson { best } else { none }
}
