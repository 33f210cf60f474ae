// In a run that already fails, a NaN or running out of time is no reason to blame a later call.

import reentry { Component, Options, Reply, Treatment }
import sim

type LinkOp = send | close | configure

type Link { is_open: Bool = false, is_sending: Bool = false, noise: u64 = 1 }

Link is Component {
  fn run(edit self, operation: LinkOp, yield: fn(edit Link, Text)) -> Reply<Int> {
    match operation {
      :send => {
        (@is_open, @is_sending) = (true, true)
        yield(edit self, "sending")
        while not @is_open {
          // This takes a few milliseconds.
          for _ in 0..1_000_000 { @noise = @noise *% 31 +% 7 }
          yield(edit self, "retrying")
        }

        @is_sending = false
      }
      :close => @is_open = false
      :configure => if @is_sending { return :refused }
    }

    :done(0)
  }

  fn observe(self) -> Bool { @is_open }
}

fn link_policy(_running: LinkOp, _callback: Text, attempt: LinkOp) -> Treatment {
  if attempt == :configure { :refuse } else { :allow }
}

test "a refused call isn't blamed when another makes the operation run out of time" {
  sim.allow_panics(1000)
  set_time_limit(120s)
  options = Options { max_time: 100ms }
  report = reentry.check(Link {}, [:send], [:close, :configure], link_policy, options)
  expect report.pairs().map(pair => pair.verdict()) == [:unsafe, :safe]
}

type FeedOp = publish | drain | close

type Feed { items: List<Int> = [1], is_publishing: Bool = false }

Feed is Component {
  fn run(edit self, operation: FeedOp, yield: fn(edit Feed, Text)) -> Reply<F64> {
    match operation {
      :publish => {
        @is_publishing = true
        yield(edit self, "publishing")
        _ = @items.first() else panic("the feed is empty")
        @is_publishing = false
      }
      :drain => {
        @items.clear()
        if @is_publishing { return :done(0.0 / 0.0) }
      }
      :close => if @is_publishing { return :refused }
    }

    :done(0.0)
  }

  fn observe(self) -> Int { 0 }
}

fn feed_policy(_running: FeedOp, _callback: Text, attempt: FeedOp) -> Treatment {
  if attempt == :close { :refuse } else { :allow }
}

test "a refused call isn't blamed when another answers NaN and makes the operation panic" {
  sim.allow_panics(99)
  report = reentry.check(Feed {}, [:publish], [:drain, :close], feed_policy)
  expect report.pair(:publish, :drain)?.failure?.fault == :stopped(:panicked)
  expect report.pair(:publish, :close)?.verdict() == :safe
}

