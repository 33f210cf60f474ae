// What follows from the way that set-ups are numbered.

part of setups

// No set-up is made twice.
pub proof fn numbers_differ(first: Int, second: Int, width: Int) {
  require 0 <= first < second and width > 0

  claim choices(first, width) != choices(second, width)

  decreases second

  if first > 0 and (first - 1) / width < (second - 1) / width {
    numbers_differ((first - 1) / width, (second - 1) / width, width)
  }
}

// Shorter set-ups come first.
pub proof fn longer_later(first: Int, second: Int, width: Int) {
  require 0 <= first <= second and width > 0

  claim choices(first, width).size <= choices(second, width).size

  decreases second

  if first > 0 {
    longer_later((first - 1) / width, (second - 1) / width, width)
  }
}

// If none is left over, every sequence of the listed calls that's short enough has been made.
pub proof fn misses_no_setup<C: Component>(setups: Setups<C>, wanted: [Int]) {
  require setups.is_finished() and wanted.size <= setups.max_length
  require every choice in wanted { 0 <= choice < setups.calls.size }

  spec width = setups.calls.size

  claim 0 <= number_of(wanted, width) <= setups.made
  claim choices(number_of(wanted, width), width) == wanted

  decreases wanted.size

  if wanted.last() is some(last) {
    shorter = wanted[..wanted.size - 1]
    misses_no_setup(setups, shorter)
  }
}

// Those that are counted as left over are the ones that haven't been made, are short enough, and
// are one call longer than one that has.
pub proof fn counts_left_over<C: Component>(setups: Setups<C>, left_over: Int, number: Int) {
  require left_over == setups.left_over() and number > setups.made and setups.calls.size > 0

  spec width = setups.calls.size

  claim (number <= setups.made + left_over)
    == ((number - 1) / width <= setups.made and choices(number, width).size <= setups.max_length)
}

spec fn number_of(chosen: [Int], width: Int) -> Int {
  last = chosen.last() else return 0
  number_of(chosen[..chosen.size - 1], width) * width + last + 1
}
