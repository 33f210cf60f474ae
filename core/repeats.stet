// Chooses where an injection is made again, since what a refused or deferred call leaves behind may
// not be read until another is held back, and its own operation may never yield again.

part of judge

// A listed call, and how often it yields as an ordinary call from the state after the injection.
type Host<C: Component> { operation: C.Operation, yields: Size }

type Repeat<C: Component> { script: Script<C>, comparison: Comparison }

// Takes a pinned script, and the run that it had.
fn repeats_of<C: Component>(
  script: Script<C>,
  run: Run<C>,
  hosts: [Host<C>],
  comparison: Comparison,
) -> List<Repeat<C>> {
  var repeats: List<Repeat<C>> = [Repeat { script, comparison }]
  pins = script.injected.filter_map(call => call.pin).filter(pin => pin.depth == 1)
  first = pins.first()?.own_yields else return repeats

  // Another operation may defer calls at other yields. Calls from several callbacks aren't moved,
  // since the ways to place them multiply, and those from each callback are an injection too.
  can_move = pins.all(pin => pin.own_yields == first)
    and run.trace.any(event => event is :returned(:deferred, _))
  for host in hosts {
    is_own = is_same_call(host.operation, script.outer)
    for number in 1..=host.yields {
      is_wanted = if number == first { not is_own } else { can_move }
      if is_wanted {
        repeats.push(Repeat {
          script: script.moved(host.operation, number - first),
          comparison: nan_tolerant,
        })
      }
    }
  }

  repeats
}
