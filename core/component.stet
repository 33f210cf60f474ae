// What a component has to provide, and what can be seen of it as it runs.

// How a component met a call. `deferred` and `refused` are only for calls that arrive while another
// is in progress. An error that an ordinary call could also get belongs in the answer.
pub type Reply<Answer> = done(Answer) | deferred | refused

pub trait Component: Copy + Owned {
  // A call into the component, with its arguments.
  type Operation: Copy + Owned + Equal + Shown

  // A call out of the component: who is called, and with what.
  type Callback: Copy + Owned + Equal + Shown

  type Answer: Copy + Owned + Equal + Shown
  type View: Copy + Owned + Equal + Shown

  // Takes the operation's steps, and calls `yield` wherever it would call outside code. It has to
  // do the same every time, so it mustn't depend on a clock or on random numbers.
  // allow(may-not-terminate): each nested call uses up one of a finite script, under a time limit.
  concurrent run(
    edit self,
    operation: Self.Operation,
    yield: fn(edit Self, Self.Callback),
  ) -> Reply<Self.Answer>

  // The state that users can see, without bookkeeping such as a busy flag or the deferred calls.
  observe(self) -> Self.View uses nothing
}

// Whether two calls count as one. Equal ones may still act differently, since == ignores the order
// of a Map or a Set.
pub fn is_same_call<T: Equal + Shown>(one: T, other: T) -> Bool {
  claim result == (one == other and "{one}" == "{other}")

  one == other and print_alike(one, other)
}

pub fn print_alike<T: Shown>(one: T, other: T) -> Bool { "{one}" == "{other}" }

// One entry in the trace of a run.
pub type Event<C: Component> =
  | called(C.Operation)
  | yielded(C.Callback, C.View)
  | returned(Reply<C.Answer>, C.View)

// Whether each reply of `:refused` or `:deferred` comes straight after its call, and with the state
// that was seen just before that.
pub spec fn holds_back_cleanly<C: Component>(trace: [Event<C>]) -> Bool {
  every at, event in trace {
    if event is :returned(:refused | :deferred, view) {
      at >= 2 and trace[at - 1] is :called(_) and shows(trace[at - 2], view)
    }
  }
}

// Whether the call that's event number `at` has no others inside it, and is refused or deferred,
// but yields or changes the observed state first. Beside a NaN, a change only counts if it prints.
pub spec fn acts_though_held_back<C: Component>(trace: [Event<C>], at: Int) -> Bool {
  0 < at and any end in at + 1..trace.size {
    trace[at + 1..end].all(event => event is :yielded(_, _))
      and trace[end] is :returned(:refused | :deferred, view)
      and (end > at + 1 or not may_show(trace[at - 1], view))
  }
}

spec fn may_show<C: Component>(event: Event<C>, view: C.View) -> Bool {
  event is :yielded(_, seen) | :returned(_, seen)
    and (seen == view or (seen != seen and view != view and "{seen}" == "{view}"))
}

// A view that holds a NaN isn't equal to itself.
pub spec fn shows<C: Component>(event: Event<C>, view: C.View) -> Bool {
  event is :yielded(_, seen) | :returned(_, seen) and (seen == view or identical(seen, view))
}
