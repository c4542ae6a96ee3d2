// Every call that retries gets just as many attempts as it was promised.

import random
import scatter { Ground, RetriesExhausted, Source, Span }
import sim
import tasks
import ../src/samples { tight, two_tens }

// Spoils the first `misses` attempts at each layout of `tight`, and lets the next one succeed.
type Unlucky { misses: Int, attempts: Int = 0 }

Unlucky is Source {
  fn below(edit self, n: Int) -> Int {
    // Only the first span has 12 starts to pick from. The second then has 7, and the last of those
    // is in the other stretch.
    if n == 12 { @attempts += 1 }
    if n == 7 and @attempts % (@misses + 1) != 0 { n - 1 } else { 0 }
  }
}

type Call = place | shuffle_across

// Makes one layout. With no `retries`, it leaves that argument out.
fn run(call: Call, retries: Size?, edit source: Unlucky) {
  (ground, lengths) = (Ground(two_tens), tight.list().map(span => span.length()))
  match (call, retries) {
    (:place, some(n)) => _ = scatter.place(ground, lengths, edit source, n)
    (:place, none) => _ = scatter.place(ground, lengths, edit source)
    (:shuffle_across, some(n)) => _ = scatter.shuffle_across(ground, tight, edit source, n)
    (:shuffle_across, none) => _ = scatter.shuffle_across(ground, tight, edit source)
  }
}

test "each layout may use all of its retries, which are 100 unless the caller says" {
  (call, retries) =
    (each(Call.all), each(none, some(Size(0)), some(1), some(2), some(7), some(1500)))
  allowed = retries else 100
  var source = Unlucky { misses: allowed }
  expect run(call, retries, edit source) succeeds
  expect source.attempts == allowed + 1
}

test "a layout that needs one retry more is a failure, which gives the bound" {
  (call, retries) =
    (each(Call.all), each(none, some(Size(0)), some(1), some(2), some(7), some(1500)))
  allowed = retries else 100
  var source = Unlucky { misses: allowed + 1 }
  expect run(call, retries, edit source) fails problem
    and problem is RetriesExhausted { retries: bound }
    and bound == allowed
  expect source.attempts == allowed + 1
}

test "there are no more attempts after one succeeds" {
  var source = Unlucky { misses: 3 }
  run(each(Call.all), 7, edit source)
  expect source.attempts == 4
}

// Returns what each call that takes retries gives for these spans, and then the next random number.
fn layouts_with(retries: Int, ground: Ground, spans: [Span], seed: Int) -> (List<Span>, Int) {
  var rng = random.new(seed)
  layouts = scatter.place(ground, spans.map(span => span.length()), edit rng, retries)
    + scatter.shuffle_across(ground, spans, edit rng, retries)
    + scatter.shuffle_bursts_across(ground, spans, 0, edit rng, retries)

  (layouts, rng.below(1_000_000))
}

test "very many retries give what 100 do" {
  (ground, spans) = (Ground([Span(0, 0, 100)]), [Span(0, 0, 5)])
  retries = each((1 << 56) + 1, Int.max_value())
  expect layouts_with(retries, ground, spans, 1) == layouts_with(100, ground, spans, 1)
}

test "negative retries are refused" {
  sim.allow_panics(1)
  (ground, spans, retries) = (Ground([Span(0, 0, 100)]), [Span(0, 0, 5)], each(-1, Int.min_value()))
  expect tasks.isolated(() => layouts_with(retries, ground, spans, 1)) fails tasks.StopReport { .. }
}
