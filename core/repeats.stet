// Chooses where an injection is made again, since what a refused or deferred call leaves behind may
// not be read until another is held back, and its own operation may never yield again.

part of judge

// Takes a pinned script and its trace. Returns that script moved to the other yields where it
// should be repeated, in the `hosts`, each of which yields as often as `yields` says.
fn moved_repeats<C: Component>(
  script: Script<C>,
  trace: [Event<C>],
  hosts: [C.Operation],
  yields: [Size],
) -> List<Script<C>> {
  pins = script.injected.filter_map(call => call.pin).filter(pin => pin.depth == 1)
  first = pins.first()?.own_yields else return []

  // Another operation may defer calls at other yields. Calls from several callbacks stay at the
  // same yields, since the ways to place them multiply, and those from each callback are an
  // injection too.
  can_shift = pins.all(pin => pin.own_yields == first)
    and trace.any(event => event is :returned(:deferred, _))
  var repeats = List<Script<C>>()
  for at, host in hosts {
    for number in 1..=yields[at] {
      is_wanted = if number == first { not is_same_call(host, script.outer) } else { can_shift }
      if is_wanted { repeats.push(script.moved(host, number - first)) }
    }
  }

  repeats
}
