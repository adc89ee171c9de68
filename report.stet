// Counts what became of touches and guesses.

// A guess is counted for the task that it was fetched for, whichever task comes to use it.
pub data Report {
  touches: Int = 0,
  misses: Int = 0,   // Pages that were fetched for a real fault.
  guesses: Int = 0,  // Pages that were fetched ahead.
  useful: Int = 0,   // Guesses that had arrived when they were first touched.
  late: Int = 0,     // Guesses that were first touched while on their way.
  wasted: Int = 0,   // Guesses that were evicted untouched.
}

// Returns how many guesses haven't been touched or evicted yet.
pub fn Report.pending(self) -> Int {
  claim result == @guesses - @useful - @late - @wasted

  counted(i128(@guesses) - @useful - @late - @wasted)
}

// Returns the report as it stands if nothing more is touched, when the pending guesses are wasted.
pub fn Report.settled(self) -> Report {
  claim result.useful + result.late + result.wasted == @guesses
  claim result == Report { ..self, wasted: result.wasted }

  Report { ..self, wasted: counted(i128(@wasted) + @pending()) }
}

pub fn Report.plus(self, other: Report) -> Report {
  Report {
    touches: counted(i128(@touches) + other.touches),
    misses: counted(i128(@misses) + other.misses),
    guesses: counted(i128(@guesses) + other.guesses),
    useful: counted(i128(@useful) + other.useful),
    late: counted(i128(@late) + other.late),
    wasted: counted(i128(@wasted) + other.wasted),
  }
}

fn counted(exact: i128) -> Int {
  Int.of(exact) else panic("a report's count doesn't fit in 64 bits")
}
