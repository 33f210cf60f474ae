// What a component has to provide, and what can be seen of it as it runs.

// How a component met a call. `deferred` and `refused` are only for calls that arrive while another
// is in progress. An error that an ordinary call could also get belongs in the answer.
pub type Reply<Answer> = done(Answer) | deferred | refused

pub trait Component: Copy + Owned {
  // A call into the component, with its arguments.
  type Operation: Copy + Owned + Equal + Shown

  // A call out of the component: who is called, and with what.
  type Callback: Copy + Owned + Equal + Shown

  type Answer: Copy + Owned + Equal + Shown
  type View: Copy + Owned + Equal + Shown

  // Takes the operation's steps, and calls `yield` wherever it would call outside code. It has to
  // do the same every time, so it mustn't depend on a clock or on random numbers.
  // allow(may-not-terminate): each nested call uses up one of a finite script, under a time limit.
  concurrent run(
    edit self,
    operation: Self.Operation,
    yield: fn(edit Self, Self.Callback),
  ) -> Reply<Self.Answer>

  // The state that users can see, without bookkeeping such as a busy flag or the deferred calls.
  observe(self) -> Self.View uses nothing
}

// One entry in the trace of a run.
pub type Event<C: Component> =
  | called(C.Operation)
  | yielded(C.Callback, C.View)
  | returned(Reply<C.Answer>, C.View)
