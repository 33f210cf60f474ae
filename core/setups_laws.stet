// What follows from the way that set-ups are numbered.

part of setups

// No set-up is made twice.
pub proof fn numbers_differ<C: Component, K: Key + Owned>(
  setups: Setups<C, K>,
  first: Int,
  second: Int,
) {
  require 0 <= first < second <= setups.made

  claim setups.choices[first] != setups.choices[second]

  decreases second

  if first > 0 and setups.shorter(first) < setups.shorter(second) {
    numbers_differ(setups, setups.shorter(first), setups.shorter(second))
  }
}

// Shorter set-ups come first.
pub proof fn longer_later<C: Component, K: Key + Owned>(
  setups: Setups<C, K>,
  first: Int,
  second: Int,
) {
  require 0 <= first <= second <= setups.made

  claim setups.choices[first].size <= setups.choices[second].size

  decreases second

  if first > 0 {
    longer_later(setups, setups.shorter(first), setups.shorter(second))
  }
}

// If the next set-up will have room for a call, so do all the kept ones that it comes after.
proof fn stems_come_last<C: Component, K: Key + Owned>(setups: Setups<C, K>) {
  require not setups.is_finished()

  spec first = setups.first_stem()

  claim if setups.stems[0].length + 1 < setups.max_length {
    first + setups.stems.size == setups.kept.size
  }

  if setups.kept.get(first + setups.stems.size) is some(longest) {
    longer_later(setups, setups.shorter(longest), setups.kept[first])
  }
}

// If none is left over, every sequence of the listed calls that's short enough has been made, or
// begins with a set-up that reached nothing new.
pub proof fn misses_no_setup<C: Component, K: Key + Owned>(setups: Setups<C, K>, wanted: [Int]) {
  require setups.is_finished() and wanted.size <= setups.max_length
  require every choice in wanted { 0 <= choice < setups.calls.size }

  claim any number, chosen in setups.choices {
    chosen == wanted or (chosen.is_prefix_of(wanted) and not setups.is_new(number))
  }

  decreases wanted.size

  if wanted.last() is some(last) {
    shorter = wanted[..wanted.size - 1]
    misses_no_setup(setups, shorter)

    // If the shorter one was kept, it has had every call added, so this one was made.
    if setups.choices.find(shorter) is some(number) and setups.kept.find(number) is some(at) {
      spec before = at * setups.calls.size + last
      prove not setups.runs[before].turned_away
      prove setups.choices[before + 1] == wanted
    }
  }
}

// No longer set-up begins with one that reached nothing new.
pub proof fn nothing_follows_a_skip<C: Component, K: Key + Owned>(
  setups: Setups<C, K>,
  skipped: Int,
  other: Int,
) {
  require 0 <= skipped <= setups.made and 0 <= other <= setups.made and other != skipped
  require not setups.is_new(skipped)

  claim not setups.choices[skipped].is_prefix_of(setups.choices[other])

  decreases other

  numbers_differ(setups, min(skipped, other), max(skipped, other))
  if other > 0 {
    nothing_follows_a_skip(setups, skipped, setups.shorter(other))
  }
}

// Those that are counted as left over are the ones that haven't been made, are short enough, and
// are one call longer than one that's kept.
pub proof fn counts_left_over<C: Component, K: Key + Owned>(
  setups: Setups<C, K>,
  left_over: Int,
  number: Int,
) {
  require left_over == setups.left_over() and number > setups.made and setups.calls.size > 0

  claim (number <= setups.made + left_over)
    == (setups.kept.get((number - 1) / setups.calls.size) is some(shorter)
      and setups.choices[shorter].size < setups.max_length)
}

// The number of the set-up that this one extends.
spec fn Setups.shorter(self, number: Int) -> Int {
  if 0 < number <= @made { @kept[(number - 1) / @calls.size] } else { 0 }
}
