// Places a script's calls when it's played again. They may then yield more or less often, so that
// the same event number would be inside another call, or nowhere. So each is pinned to its
// callback.
//
// What a refused or deferred call leaves behind may not be read until another is held back, and its
// own operation may never yield again. So a repeat is also moved to other operations and yields.

part of script

// The callback that's inside `depth` operations, once the innermost has yielded this often.
pub data Pin { depth: Size, own_yields: Size }

// If the call that a pinned one was inside returns without getting there, it follows that call.
fn Pin.is_due(self, opportunity: Opportunity) -> Bool {
  opportunity.depth < @depth
    or (opportunity.depth == @depth and opportunity.own_yields >= @own_yields)
}

// Readies a script to be played again, given the opportunities of its first run.
pub fn Script.pinned_to(self, opportunities: [Opportunity]) -> Script<C> {
  var pinned = copy self
  for edit call in pinned.injected {
    if opportunities.first_where(opportunity => call.place.is_due(opportunity)) is some(made) {
      call.place = :pinned(Pin { depth: made.depth, own_yields: made.own_yields })
    }
  }

  pinned
}

// Lists a pinned script's repeats at other places than its own, given the trace that it had. They
// go inside the `hosts`, each of which yields as often as `yields` says.
pub fn Script.moved_repeats(
  self,
  trace: [Event<C>],
  hosts: [C.Operation],
  yields: [Size],
) -> List<Script<C>> {
  calling_yields = @injected.filter_map(call => call.place.outer_yield())
  first = calling_yields.first() else return []

  // Another operation may defer calls at other yields. Calls from several callbacks keep theirs,
  // since the ways to place them multiply, and those from each callback are an injection too.
  can_shift = calling_yields.all(number => number == first)
    and trace.any(event => event is :returned(:deferred, _))
  var repeats = List<Script<C>>()
  for at, host in hosts {
    for number in 1..=yields[at] {
      is_wanted = if number == first { not is_same_call(host, @outer) } else { can_shift }
      if is_wanted { repeats.push(@moved(host, number - first)) }
    }
  }

  repeats
}

// Which of the outer operation's yields a call is pinned to. It's none for a deeper call.
fn Place.outer_yield(self) -> Size? {
  if self is :pinned(pin) and pin.depth == 1 { pin.own_yields } else { none }
}

// Moves a pinned script's calls into another outer operation, and this many of its yields later.
fn Script.moved(self, outer: C.Operation, later_by: Int) -> Script<C> {
  var injected = copy @injected
  for edit call in injected {
    if call.place.outer_yield() is some(number) {
      call.place = :pinned(Pin { depth: 1, own_yields: number + later_by })
    }
  }

  Script { outer, injected }
}
