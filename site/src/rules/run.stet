// Her catches in a row.
import ./logbook { End }

pub data Run { current: Int, longest: Int }

pub spec fn are_caught(ends: [End], from: Int, to: Int) -> Bool {
  0 <= from <= to <= ends.size and every number in from..to { ends[number] == :caught }
}

pub fn count_run(ends: [End]) -> Run {
  // The current run goes back to the last miss.
  claim are_caught(ends, ends.size - result.current, ends.size)
  claim result.current == ends.size or ends[ends.size - result.current - 1] == :missed

  // She has had a run of the longest's length, and none longer.
  claim any to in 0..=ends.size { are_caught(ends, to - result.longest, to) }
  claim every from in 0..=ends.size {
    every to in 0..=ends.size {
      if are_caught(ends, from, to) { to - from <= result.longest }
    }
  }

  var current = 0, longest = 0
  for end in ends {
    current = if end == :caught { current + 1 } else { 0 }
    longest = max(longest, current)
  }

  Run { current, longest }
}

// Neither a new entry nor a miss that's corrected to a catch can shorten the longest run.
pub proof fn longest_never_shrinks(before: [End], after: [End]) {
  require before.size <= after.size
  require every number in 0..before.size { before[number] == :missed or after[number] == :caught }
  claim count_run(after).longest >= count_run(before).longest

  length = count_run(before).longest
  prove every to in 0..=before.size {
    if are_caught(before, to - length, to) { are_caught(after, to - length, to) }
  }
}

expect count_run([]) == Run { current: 0, longest: 0 }
expect count_run([:caught, :caught, :missed, :caught]) == Run { current: 1, longest: 2 }
