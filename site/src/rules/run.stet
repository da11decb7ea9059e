// Her catches in a row.
import ./logbook { End }

pub data Run { current: Int, longest: Int }

pub spec fn are_caught(ends: [End], from: Int, to: Int) -> Bool {
  0 <= from <= to <= ends.size and every number in from..to { ends[number] == :caught }
}

pub fn count_run(ends: [End]) -> Run {
  // The current run goes back to the last miss.
  claim are_caught(ends, ends.size - result.current, ends.size)
  claim result.current == ends.size or ends[ends.size - result.current - 1] == :missed

  // She has had a run of the longest's length, and none longer.
  claim any to in 0..=ends.size { are_caught(ends, to - result.longest, to) }
  claim every from in 0..=ends.size {
    every to in 0..=ends.size {
      if are_caught(ends, from, to) { to - from <= result.longest }
    }
  }

  var current = 0, longest = 0
  for end in ends {
    current = if end == :caught { current + 1 } else { 0 }
    longest = max(longest, current)
  }

  Run { current, longest }
}

expect count_run([]) == Run { current: 0, longest: 0 }
expect count_run([:caught, :caught, :missed, :caught]) == Run { current: 1, longest: 2 }
