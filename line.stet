// The tasks that are waiting for a turn at the idle link.
//
// A task joins the back when it faults or sends a guess, unless it's in line already. Often it has
// nothing to guess, and would only be dropped when its turn came. Such a task just holds a numbered
// place, which it can still take up if it gets a guess before that place has been passed.

import hint

// Behind this many turns every task is queued, so taking up a place never moves more than these.
const long_line = 32

// A task's latest place in line.
pub type Place { number: Int, is_queued: Bool }

pub fn Place.new() -> Place { Place { number: -1, is_queued: false } }

type Turn { number: Int, task: u32 }

// The turns from `first` up to `end` are in order of number, in a ring whose size is a power of
// two.
pub type Line { ring: List<Turn>, first: Int = 0, end: Int = 0, issued: Int = 0, passed: Int = 0 }

pub fn Line.new() -> Line { Line { ring: List.filled(4, Turn { number: 0, task: 0 }) } }

pub inline fn Line.join(edit self, task: u32, edit place: Place, has_guess: Bool) {
  if place.number >= @passed {
    if has_guess and not place.is_queued {
      place.is_queued = true
      @insert(Turn { number: place.number, task })
    }

    return
  }

  number = @issued
  @issued += 1
  place = Place { number, is_queued: false }
  if has_guess or @end - @first >= long_line {
    place.is_queued = true
    if @end - @first == @ring.size { @grow() }
    @at(@end) = Turn { number, task }
    @end += 1
  }
}

// Returns the first task that may have a guess. It leaves the line, as do all those before it.
pub inline fn Line.next(edit self) -> u32? {
  if @first == @end {
    @passed = @issued
    return none
  }

  turn = @at(@first)
  @first += 1
  @passed = turn.number + 1
  turn.task
}

inline fn Line.at(self, position: Int) -> edit Turn { @ring[position & (@ring.size - 1)] }

// In two copies of the ring, each turn is where its position says.
fn Line.grow(edit self) {
  hint.no_inline()
  @ring.append(copy @ring)
}

fn Line.insert(edit self, turn: Turn) {
  hint.no_inline()
  if @end - @first == @ring.size { @grow() }
  @first -= 1
  var position = @first
  while position + 1 < @end and @at(position + 1).number < turn.number {
    @at(position) = @at(position + 1)
    position += 1
  }

  @at(position) = turn
}
