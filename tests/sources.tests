// Sources whose numbers a test chooses, and the exact chances that come from trying all of them.

import scatter { Source, Span }

// A source that goes through every possible sequence of answers, one sequence for each run.
// The calls whose positions are in `held` don't vary, and give the remainder of the number there.
pub type Odometer { held: Map<Size, Int>, answers: List<Int> = [], limits: List<Int> = [] }

pub Odometer is Source {
  fn below(edit self, n: Int) -> Int {
    if @limits.size == @answers.size { @answers.push(0) }
    if @held.get(@limits.size) is some(number) {
      @limits.push(1)
      return number % n
    }

    @limits.push(n)
    @answers[@limits.size - 1]
  }
}

fn Odometer.new(held: Map<Size, Int> = Map()) -> Odometer { Odometer { held } }

// Fair numbers would give this run's answers once in this many runs.
fn Odometer.odds(self) -> Int {
  var odds = 1
  for limit in @limits { odds *= limit }
  odds
}

// Moves on to the next sequence, or returns false if that was the last.
fn Odometer.advance(edit self) -> Bool {
  while @answers.pop() is some(answer) {
    if answer + 1 < @limits[@answers.size] {
      @answers.push(answer + 1)
      @limits.clear()
      return true
    }
  }

  false
}

// Returns the outcome for every possible sequence of random numbers, which must be equally likely.
pub fn every_outcome<T: Owned, E>(draw: fn(edit Odometer) -> T fails E) -> List<T> fails E {
  var source = Odometer(), outcomes = List<T>(), odds = Set<Int>()
  loop {
    outcomes.push(draw(edit source))
    odds.add(source.odds())
    if not source.advance() { break }
  }

  expect odds.keys() == [outcomes.size]
  outcomes
}

// Returns the exact chance of each layout that an attempt can give.
pub fn chances_of<E>(
  attempt: fn(edit Odometer) -> List<Span>? fails E,
  held: Map<Size, Int> = Map(),
) -> Map<List<Span>, F64> fails E {
  var source = Odometer(held), chances = Map<List<Span>, F64>()
  loop {
    if attempt(edit source) is some(layout) {
      chances.get_or_insert(layout, 0.0) += 1.0 / F64(source.odds())
    }

    if not source.advance() { return chances }
  }
}

// A source that notes what it's asked for. It answers from `script`, and then with 0.
pub data Scripted { script: List<Int> = [], limits: List<Int> = [] }

pub Scripted is Source {
  fn below(edit self, n: Int) -> Int {
    @limits.push(n)
    @script.get(@limits.size - 1) else 0
  }
}
