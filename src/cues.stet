// Follows a script's statements, with its repeats and waits spelled out.
import ./script { Change, Count, Statement }

pub type Cue = change(sprite: Size, Change, line: Int) | frame(is_held: Bool)

// A `repeat` that's running.
data Repeat { first_statement: Size, times_left: Count }

pub type Cues {
  statements: [Statement],
  next_statement: Size = 0,
  repeats: List<Repeat> = [],
  frames_to_wait: Size = 0,
  is_holding: Bool = false,
}
  claim is_inside(@statements, @next_statement, @repeats)

pub fn Cues.new(statements: [Statement]) -> Cues {
  claim result.remaining() == unrolled(statements, 0)

  Cues { statements }
}

pub fn Cues.next(edit self) -> Cue? {
  claim (old self).remaining() == if result is some(cue) { [cue] + @remaining() } else { [] }
  claim result is not none or @remaining().is_empty()

  while @frames_to_wait == 0 {
    invariant is_inside(@statements, @next_statement, @repeats)
    invariant @remaining() == (old self).remaining()

    statement = try @statements.get(@next_statement)
    @next_statement += 1
    match statement.step {
      :change(sprite, change) => return :change(sprite, change, statement.line)
      :wait(frames, is_held) => (@frames_to_wait, @is_holding) = (frames, is_held)
      :repeat(times) =>
        @repeats.push(Repeat { first_statement: @next_statement, times_left: times })
      :end_repeat => {
        running = @repeats.pop() else panic("the parser refuses an `end` with no `repeat`")
        if running.times_left > 1 {
          @repeats.push(Repeat { ..running, times_left: running.times_left - 1 })
          @next_statement = running.first_statement
        }
      }
    }
  }

  @frames_to_wait -= 1
  :frame(@is_holding)
}

// What the statements mean, from `at` to the end of the block that it's in.
pub spec fn unrolled(statements: [Statement], at: Int) -> [Cue] {
  decreases statements.size - at

  statement = statements.get(at) else return []
  match statement.step {
    :change(sprite, change) =>
      [Cue.change(sprite, change, statement.line)] + unrolled(statements, at + 1)
    :wait(frames, is_held) => repeated([Cue.frame(is_held)], frames) + unrolled(statements, at + 1)
    :repeat(times) => {
      body = unrolled(statements, at + 1)
      end = block_end(statements, at + 1) else return body
      repeated(body, times) + unrolled(statements, end + 1)
    }
    :end_repeat => []
  }
}

// Returns where the `end` is that closes the block which `at` is in.
spec fn block_end(statements: [Statement], at: Int) -> Int? {
  decreases statements.size - at
  claim if result is some(end) { at <= end < statements.size }

  match (try statements.get(at)).step {
    :end_repeat => at
    :repeat(_) => block_end(statements, (try block_end(statements, at + 1)) + 1)
    else => block_end(statements, at + 1)
  }
}

spec fn repeated(cues: [Cue], times: Int) -> [Cue] {
  if times <= 0 { [] } else { cues + repeated(cues, times - 1) }
}

pub spec fn Cues.remaining(self) -> [Cue] {
  repeated([Cue.frame(@is_holding)], @frames_to_wait)
    + resumed(@statements, @next_statement, @repeats)
}

// The rest of this block, then its other turns, and so on outward.
spec fn resumed(statements: [Statement], at: Int, repeats: [Repeat]) -> [Cue] {
  decreases repeats.size

  block = unrolled(statements, at)
  running = repeats.last() else return block
  end = block_end(statements, at) else return block
  block
    + repeated(unrolled(statements, running.first_statement), running.times_left - 1)
    + resumed(statements, end + 1, repeats[..repeats.size - 1])
}

// The statement at `at` is inside each of the repeats, and directly inside the last.
spec fn is_inside(statements: [Statement], at: Int, repeats: [Repeat]) -> Bool {
  decreases repeats.size

  running = repeats.last() else return true
  end = block_end(statements, running.first_statement)
  end == block_end(statements, at)
    and if end is some(last) { is_inside(statements, last + 1, repeats[..repeats.size - 1]) }
}
