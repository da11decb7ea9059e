// The open sky's run: her catches in a row there, in order of launch.
//
// The longest run never shrinks, since only two things can happen to the scraps that it counts.
//
// - A miss is corrected to a catch, which can only lengthen a run or join two.
// - A scrap is entered, as a miss. That's usually at the end, but one that's saved late goes where
//   it was launched, and may split the longest run in two. So `Launches.add` first notes how long
//   that is, and `Launches.run` never gives less.
//
// Logbook claims this of every one of its methods.
import json { Json }
import ./entry { End }

pub data Run { current: Int, longest: Int }

// The open sky's part of a logbook. Its methods take that logbook's `ends`.
pub type Launches {
  // Which of `ends` were dropped in the open sky.
  pub readonly entries: List<Int> = [],
  // When those were launched, by entry. Any that has no time was saved before times were kept, and
  // so comes first.
  pub readonly times: Map<Int, Int> = Map(),
  // Her longest run just before the last of those was added.
  longest_before: Int = 0,
}

pub Launches is Json {
  entries as "open_sky_entries"
  times as "launch_times"
}

pub fn Launches.new() -> Launches { Launches {} }

// Counts the entry that's about to be added to `ends`.
pub fn Launches.add(edit self, ends: [End], launched_at: Int) {
  @longest_before = @run(ends).longest
  @times[ends.size] = launched_at
  @entries.push(ends.size)
}

// A scrap that's still in the air counts as a miss, until it's caught.
pub fn Launches.run(self, ends: [End]) -> Run {
  counted = count_run(@ends_in_order(ends))
  Run { ..counted, longest: max(counted.longest, @longest_before) }
}

// A clock that has been set back mustn't put a new scrap before those that are here already.
pub fn Launches.next_time(self, now: Int) -> Int { max(now, @times.values().max() else now) }

pub fn Launches.ends_in_order(self, ends: [End]) -> List<End> {
  in_order_of_launch(@entries, @times).map(entry => ends[entry])
}

fn in_order_of_launch(entries: [Int], times: Map<Int, Int>) -> List<Int> {
  claim is_permutation(result, entries)
  claim every later in 1..result.size {
    (times.get(result[later - 1]) else 0) <= (times.get(result[later]) else 0)
  }

  entries.sorted_by(entry => times.get(entry) else 0)
}

pub spec fn are_caught(ends: [End], from: Int, to: Int) -> Bool {
  0 <= from <= to <= ends.size and every number in from..to { ends[number] == :caught }
}

pub fn count_run(ends: [End]) -> Run {
  // The current run goes back to the last miss.
  claim are_caught(ends, ends.size - result.current, ends.size)
  claim result.current == ends.size or ends[ends.size - result.current - 1] == :missed

  // She has had a run of the longest's length, and none longer.
  claim any to in 0..=ends.size { are_caught(ends, to - result.longest, to) }
  claim every from in 0..=ends.size {
    every to in 0..=ends.size {
      if are_caught(ends, from, to) { to - from <= result.longest }
    }
  }

  var current = 0, longest = 0
  for end in ends {
    current = if end == :caught { current + 1 } else { 0 }
    longest = max(longest, current)
  }

  Run { current, longest }
}

// Neither a new entry at the end nor a miss that's corrected to a catch can shorten the longest
// run.
pub proof fn longest_never_shrinks(before: [End], after: [End]) {
  require before.size <= after.size
  require every number in 0..before.size { before[number] == :missed or after[number] == :caught }
  claim count_run(after).longest >= count_run(before).longest

  length = count_run(before).longest
  prove every to in 0..=before.size {
    if are_caught(before, to - length, to) { are_caught(after, to - length, to) }
  }
}

expect count_run([]) == Run { current: 0, longest: 0 }
expect count_run([:caught, :caught, :missed, :caught]) == Run { current: 1, longest: 2 }
