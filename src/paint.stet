// Corrects the cells that are wrong, in reading order, by overwriting, jumping and erasing.
//
// It's a search for a shortest path. A state has every cell before some position right, and each
// step leads to the same position or a later one, so one sweep over the screen settles them all.
import ./draft { Draft }
import ./frame { Cell, Color, Frame, blank }
import ./route
import ./screen { Cursor, Screen, Spot }
import ./terminal { Op, Terminal, colored, counted, plain }

// How much has been erased from a state's position onward.
type Erased = nothing | rest_of_row | rest_of_screen

type Step = jump(Spot) | write(Spot, Cell, repeats: Int) | erase(Spot, Op)

data State {
  position: Int,
  erased: Erased,
  cursor: Cursor,
  pen: Color?,
  cost: Int,
  came_by: (Size, Step)?,  // The settled state before this one, and the step from there.
}

// The searches of one frame ask about the same jumps again and again.
type JumpCosts = Map<(Cursor, Int), Int?>

type Search {
  terminal: read Terminal,
  screen: read Screen,
  target: read Frame,
  end: Int,

  // For each position, the first one from there on that's wrong, that isn't to be blank, or that's
  // to differ from it. They're `end` if there's none.
  next_wrong: List<Int>,
  next_inked: List<Int>,
  next_change: List<Int>,
  // For each position, the one after the last wrong cell before it.
  wrong_until: List<Int>,

  waiting: List<List<State>>,
  settled: List<State> = [],
  best: Size? = none,
  cost_to_beat: Int,
  jump_costs: JumpCosts = Map(),
}

// Finishes each draft so that it shows the target, and returns the cheapest that's under `limit`.
pub fn paint(take openings: List<Draft>, target: Frame, limit: Int) -> Draft? {
  var best: Draft? = none, jump_costs = JumpCosts()
  for opening in take openings {
    cost_to_beat = best?.cost else limit
    if opening.cost >= cost_to_beat { continue }

    steps = cheapest_steps(opening, target, cost_to_beat, edit jump_costs) else continue
    finished = opening.attempt((edit next) => {
      for step in steps { take_step(edit next, step) }
      next.finish_corner(target)
    })

    if (finished?.cost else cost_to_beat) < cost_to_beat { best = finished }
  }

  best
}

fn take_step(edit next: Draft, step: Step) {
  match step {
    :jump(spot) => next.move_to(spot)
    :write(spot, cell, repeats) => {
      next.write(spot, cell)
      if repeats > 0 { next.send(counted(:repeat, repeats)) }
    }
    :erase(spot, op) => {
      next.move_to(spot)
      next.send(op)
    }
  }
}

fn cheapest_steps(
  start: Draft,
  target: Frame,
  limit: Int,
  edit jump_costs: JumpCosts,
) -> List<Step>? {
  var search = Search(start, target, limit)
  swap(edit search.jump_costs, edit jump_costs)
  search.offer(State {
    position: 0,
    erased: :nothing,
    cursor: start.screen.cursor,
    pen: start.screen.pen,
    cost: start.cost,
    came_by: none,
  })

  for position in 0..=search.end {
    // Steps within one position only ever raise the rank.
    while search.waiting[position].find_min_by(state => search.rank(state)) is some(first) {
      state = search.waiting[position].swap_remove(first)
      search.settle(state)
    }

    search.waiting[position].shrink_to_fit()
  }

  swap(edit search.jump_costs, edit jump_costs)
  var steps = List<Step>(), at = try search.best
  while search.settled[at].came_by is some((previous, step)) {
    steps.push(step)
    at = previous
  }

  steps.reversed()
}

fn Search.new(start: Draft, target: Frame, limit: Int) -> Search {
  end = start.writable_cells()
  var next_wrong = List.filled(end + 1, end), next_inked = next_wrong, next_change = next_wrong
  for at in reverse 0..end {
    cell = target.cells[at]
    next_wrong[at] = if start.screen.cells[at] != cell { at } else { next_wrong[at + 1] }
    next_inked[at] = if cell != blank { at } else { next_inked[at + 1] }
    next_change[at] = if target.cells.get(at + 1) == cell { next_change[at + 1] } else { at + 1 }
  }

  var wrong_until = List.filled(end + 1, 0)
  for at in 0..end {
    wrong_until[at + 1] = if next_wrong[at] == at { at + 1 } else { wrong_until[at] }
  }

  Search {
    terminal: start.terminal,
    screen: start.screen,
    target,
    end,
    next_wrong,
    next_inked,
    next_change,
    wrong_until,
    waiting: List.filled(end + 1, List<State>()),
    cost_to_beat: limit,
  }
}

fn Search.has_arrived(self, state: State) -> Bool {
  state.cursor == :at(@screen.spot(state.position))
}

fn Search.rank(self, state: State) -> Int { 2 * Int(state.erased) + Int(@has_arrived(state)) }

fn Search.row_start(self, position: Int) -> Int { position - position % @screen.width }

fn Search.row_end(self, position: Int) -> Int { min(@row_start(position) + @screen.width, @end) }

// Returns the next cell that this state has to change.
fn Search.next_task(self, state: State) -> Int {
  inked = @next_inked[state.position]
  row_end = @row_end(state.position)
  match state.erased {
    :nothing => @next_wrong[state.position]
    :rest_of_row => if inked < row_end { inked } else { @next_wrong[row_end] }
    :rest_of_screen => inked
  }
}

fn Search.offer(edit self, state: State) {
  if state.cost >= @cost_to_beat { return }

  edit rivals = @waiting[state.position]
  if edit rivals.first_where(
    other => other.erased == state.erased
      and other.cursor == state.cursor
      and other.pen == state.pen
  ) is some(rival) {
    // A tie goes to the later offer, which erases later and so flickers less.
    if state.cost <= rival.cost { rival = state }
  } else {
    rivals.push(state)
  }
}

fn Search.settle(edit self, state: State) {
  if state.cost >= @cost_to_beat { return }

  @settled.push(state)
  task = @next_task(state)
  if task == @end {
    (@best, @cost_to_beat) = (@settled.size - 1, state.cost)
    return
  }

  @offer_jumps(state, task)
  if state.cursor.next_spot() == @screen.spot(state.position) { @offer_writes(state, task) }
  if state.erased == :nothing { @offer_erase_left(state, task) }
  if @has_arrived(state) { @offer_erases(state, task) }
}

// Returns where a step leads from the state that was just settled, if it leaves the cursor alone.
fn Search.after(self, state: State, step: Step, position: Int, cost: Int) -> State {
  has_left_row = @row_start(position) != @row_start(state.position)
  State {
    ..state,
    position,
    erased: if state.erased == :rest_of_row and has_left_row { :nothing } else { state.erased },
    cost: state.cost + cost,
    came_by: (@settled.size - 1, step),
  }
}

fn Search.jump_cost(edit self, from: Cursor, to: Int) -> Int? {
  spot = @screen.spot(to)
  if from == :at(spot) { return 0 }
  @jump_costs.get_or_insert_by((from, to), () => route.find(@terminal, from, spot)?.cost)
}

// It can be cheaper to land short of the task, and write over cells that are already right.
fn Search.offer_jumps(edit self, state: State, task: Int) {
  row_start = @row_start(task)
  same_column = row_start + (state.cursor.next_spot()?.column else 0)
  landings = [task, row_start, same_column, state.position]
  for index, landing in landings {
    if landing < state.position or landing > task or landings[..index].has(landing) { continue }
    if landing == state.position and @has_arrived(state) { continue }

    spot = @screen.spot(landing)
    cost = @jump_cost(state.cursor, landing) else continue
    @offer(State { ..@after(state, :jump(spot), landing, cost), cursor: :at(spot) })
  }
}

fn Search.offer_writes(edit self, state: State, task: Int) {
  at = state.position
  if task > at and @jump_cost(state.cursor, task) is some(cost) and cost <= task - at { return }

  @offer_write(state, 0)
  run_end = min(@next_change[at], @row_end(at))
  for end in [run_end, @wrong_until[run_end]] {
    if end > at + 1 { @offer_write(state, end - at - 1) }
  }
}

fn Search.offer_write(edit self, state: State, repeats: Int) {
  at = state.position
  cell = @target.cells[at]
  pen = if cell == blank { state.pen } else { cell.color }
  var cost = @terminal.cost(:print(cell.glyph)) else return
  if pen != state.pen { cost += @terminal.cost(colored(cell.color)) else return }
  if repeats > 0 {
    cost += @terminal.cost(counted(:repeat, repeats)) else return
  }

  next = @after(state, :write(@screen.spot(at), cell, repeats), at + repeats + 1, cost)
  @offer(State { ..next, pen, cursor: @screen.cursor_after(@screen.spot(at + repeats)) })
}

fn Search.offer_erases(edit self, state: State, task: Int) {
  at = state.position
  if state.erased != :rest_of_screen
      and @erasing(state, at, plain(:erase_below), at) is some(next) {
    @offer(State { ..next, erased: :rest_of_screen })
  }

  if state.erased != :nothing or task >= @row_end(at) { return }
  if @erasing(state, at, plain(:erase_right), at) is some(next) {
    @offer(State { ..next, erased: :rest_of_row })
  }

  end = @wrong_until[min(@next_inked[at], @row_end(at))]
  if end > at and @erasing(state, at, counted(:erase_chars, end - at), end) is some(next) {
    @offer(next)
  }
}

// This one jumps past wrong cells, to the last of those that the blank start of the row covers.
fn Search.offer_erase_left(edit self, state: State, task: Int) {
  end = @wrong_until[min(@next_inked[@row_start(task)], @row_end(task))]
  if end > task and @erasing(state, end - 1, plain(:erase_left), end) is some(next) { @offer(next) }
}

// Returns the state after going to `at` and sending an erase, which puts the cells before `end`
// right.
fn Search.erasing(edit self, state: State, at: Int, op: Op, end: Int) -> State? {
  cost = (try @terminal.cost(op)) + (try @jump_cost(state.cursor, at))
  spot = @screen.spot(at)
  State { ..@after(state, :erase(spot, op), end, cost), cursor: :at(spot) }
}
