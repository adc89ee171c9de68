// Counts what became of touches and guesses.

// A guess is counted for the task that it was fetched for, whichever task comes to use it.
pub data Report {
  touches: Int = 0,
  misses: Int = 0,   // Pages that were fetched for a real fault.
  guesses: Int = 0,  // Pages that were fetched ahead.
  useful: Int = 0,   // Guesses that had arrived when they were first touched.
  late: Int = 0,     // Guesses that were first touched while on their way.
  wasted: Int = 0,   // Guesses that were evicted untouched.
}

// Returns how many guesses haven't been touched or evicted yet.
pub fn Report.pending(self) -> Int { @guesses - @useful - @late - @wasted }

// Returns the report as it stands if nothing more is touched, when the pending guesses are wasted.
pub fn Report.settled(self) -> Report { Report { ..self, wasted: @wasted + @pending() } }

pub fn Report.plus(self, other: Report) -> Report {
  Report {
    touches: @touches + other.touches,
    misses: @misses + other.misses,
    guesses: @guesses + other.guesses,
    useful: @useful + other.useful,
    late: @late + other.late,
    wasted: @wasted + other.wasted,
  }
}
