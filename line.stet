// The tasks that are waiting for a turn at the idle link.
//
// A task joins the back when it faults or sends a guess, unless it's in line already. Often it has
// nothing to guess, and would only be dropped when its turn came. Such a task just holds a numbered
// place, which it can still take up if it gets a guess before that place has been passed.

// Behind this many places, held or queued, every task is queued. So taking up a place never moves
// more turns than that.
const long_line = 32

// A task's latest place in line.
pub type Place { number: Int, is_queued: Bool }

pub fn Place.new() -> Place { Place { number: -1, is_queued: false } }

type Turn { number: Int, task: u32 }

// The turns from `first` up to `end` are in order of number, in a ring that's never full.
pub type Line { ring: List<Turn>, first: Int = 0, end: Int = 0, issued: Size = 0, passed: Int = -1 }
  where ring.size.is_power_of_two() and 0 <= first < ring.size and 0 <= end < ring.size

pub fn Line.new() -> Line {
  claim result.is_for_tasks(0)

  Line { ring: List.filled(4, Turn { number: 0, task: 0 }) }
}

pub fn Line.length(self) -> Int {
  @end - @first + if @end < @first { @ring.size } else { 0 }
}

// The length is always less than this.
pub fn Line.capacity(self) -> Size { @ring.size }

// Whether every turn is for one of the first `count` tasks. The ring starts out full of task 0's.
pub spec fn Line.is_for_tasks(self, count: Int) -> Bool {
  (count > 0 or @first == @end) and every turn in @ring { turn.task < max(count, 1) }
}

// Whether any turn that's been added since `before` is this task's.
pub spec fn Line.only_adds(self, before: Line, task: u32) -> Bool {
  every count: Size {
    if before.is_for_tasks(count) and task < count { @is_for_tasks(count) }
  }
}

pub inline fn Line.join(edit self, task: u32, edit place: Place, has_guess: Bool) {
  claim @only_adds(old self, task)

  if place.number <= @passed {
    place = @rejoin(task, has_guess)
  } else if has_guess and not place.is_queued {
    place.is_queued = true
    @insert(Turn { number: place.number, task })
  }
}

// This is `join`, for a task that isn't in line.
pub inline fn Line.rejoin(edit self, task: u32, has_guess: Bool) -> Place {
  claim @only_adds(old self, task)

  @issued += 1
  if not has_guess and @issued - long_line <= @passed {
    return Place { number: @issued, is_queued: false }
  }

  @ring[@end] = Turn { number: @issued, task }
  @end = @wrapped(@end + 1)
  if @end == @first { @grow() }
  Place { number: @issued, is_queued: true }
}

// Returns the first task that may have a guess. It leaves the line, as do all those before it.
pub inline fn Line.next(edit self) -> u32? {
  claim @ring == old @ring and @length() == (old self).length() - Int(result is not none)
  claim every count: Size {
    if (old self).is_for_tasks(count) { @is_for_tasks(count) and (result else -1) < count }
  }

  if @first == @end {
    @passed = @issued
    return none
  }

  turn = @ring[@first]
  @first = @wrapped(@first + 1)
  @passed = turn.number
  turn.task
}

inline fn Line.wrapped(self, position: Int) -> Int {
  claim if -@ring.size <= position <= @ring.size {
    result
      == if position < 0 {
        position + @ring.size
      } else if position == @ring.size {
        0
      } else {
        position
      }
  }

  position & (@ring.size - 1)
}

// In two copies of a full ring, the turns run straight on from `first`.
fn Line.grow(edit self) {
  claim every turn in @ring { (old @ring).has(turn) }

  turns = @ring.size
  @ring.append(copy @ring)
  @end = @first + turns
}

fn Line.insert(edit self, turn: Turn) {
  claim @only_adds(old self, turn.task)

  var after = @first
  @first = @wrapped(@first - 1)
  while after != @end and @ring[after].number < turn.number {
    decreases @end - after + if @end < after { @ring.size } else { 0 }

    @ring[@wrapped(after - 1)] = @ring[after]
    after = @wrapped(after + 1)
  }

  @ring[@wrapped(after - 1)] = turn
  if @end == @first { @grow() }
}
