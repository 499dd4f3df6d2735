// A walker who knows only what the screen says, and does just that. So a direction that puts her
// off the route, or back on it unnoticed, leaves a plot with another's scores.
import random
import ./field { Plot }
import ./helpers { final_ratings, keys_for, two_rows }
import ./scores { Scores }
import ./sheet { Sheet }
import ./tablet { Move, Tablet }

// No two plots look the same, and she flags every third.
fn looks(plot: Size) -> Scores {
  Scores { color: plot * 4 % 9 + 1, density: plot / 9 % 9 + 1, is_flagged: plot % 3 == 0 }
}

// `at` is where she really is, and `entered` has where she was for each entry since the last stake.
type Walker {
  rng: random.Rng,
  route: List<Plot>,
  can_slip: Bool,
  at: Size = 0,
  entered: List<Size> = [],
  has_slipped: Bool = false,
  forgot_enter_at: Size = 0,
}

fn Walker.one_in(edit self, odds: Int) -> Bool { @rng.below(odds) == 0 }

fn Walker.answer(edit self, screen: Str) -> Move {
  if screen.contains("r redo all") and @one_in(6) { return :keys("r") }
  if screen.contains("Go to stake") {
    @go_to(plot => screen.contains("Go to stake {plot.stake},"))
    return @read_stake()
  }

  if screen.contains("Second look at") {
    return if @one_in(4) { :keys("\x1b") } else { :enter(looks(@at)) }
  }

  if screen.contains("g second look") and @one_in(2) { return :keys("g") }
  if screen.contains("Color") { return @score(screen) }
  if screen.contains("Stake check") { return @check_stake(screen) }
  if screen.contains("Wrong stake") {
    expect @can_slip
    return @read_stake()
  }

  if screen.contains("No stake") { return @look_for_row_end(screen) }
  expect screen.contains("Finish?")
  :keys(if screen.contains("keep rating") { "n" } else { "y" })
}

fn Walker.go_to(edit self, is_named: fn(Plot) -> Bool) {
  @at = @route.find_where(plot => is_named(plot)) else panic("the screen names no plot")
}

fn Walker.read_stake(edit self) -> Move {
  (@entered, @has_slipped) = ([], false)
  :keys("{@route[@at].stake} ")
}

fn Walker.check_stake(edit self, screen: Str) -> Move {
  if screen.contains("step back") and @one_in(8) { return @step_back() }
  if screen.contains("go back to it") { @go_back() }
  if screen.contains("no stake") and @one_in(2) { return :keys("\x1b") }
  if screen.contains("go back to the plot before it") { @go_back() }

  // The stake of any other plot could match, and vouch for shifted scores.
  expect @at == @entered.last()
  @read_stake()
}

fn Walker.go_back(edit self) { @at = @entered.last() else panic("there's nothing to check") }

fn Walker.look_for_row_end(self, screen: Str) -> Move {
  row = @route[@at].row
  is_at_end = @route.get(@at + 1)?.row != row
  :keys(if is_at_end and screen.contains("final planted one in row {row}?") { "t" } else { "?" })
}

fn Walker.score(edit self, screen: Str) -> Move {
  if screen.contains("If you walked on without Enter, go back") { @at = @forgot_enter_at }
  if @one_in(10) { return :keys(@interruption()) }
  if not @entered.is_empty() and @one_in(8) { return @step_back() }
  if screen.contains("Turn into") {
    @go_to(plot => screen.contains("Turn into row {plot.row}, at column {plot.column}."))
  } else if screen.contains("Go on to the next plot") or screen.contains("Walk past") {
    // Slips that cancel out can't be noticed, so she makes at most one between two stakes.
    step = if @can_slip and not @has_slipped and @one_in(6) { 2 * @rng.below(2) } else { 1 }
    if @at + step >= @route.size { return :keys("s") }
    @at += step
    if step != 1 { @has_slipped = true }
  }

  // The form can't tell that she has walked on until she types something.
  if @one_in(10) { return :keys(@interruption()) }
  if @one_in(10) { return :keys(keys_for(looks(@at)) + @interruption()) }
  if @at + 1 < @route.size and @one_in(15) { return @forget_enter() }
  @entered.push(@at)
  :enter(looks(@at))
}

// She types this plot's scores and the next one's, with one Enter.
fn Walker.forget_enter(edit self) -> Move {
  @forgot_enter_at = @at
  @at += 1
  :keys("{keys_for(looks(@at - 1).without_flag())}{keys_for(looks(@at).without_flag())} ")
}

fn Walker.step_back(edit self) -> Move {
  @at = @entered.pop() else panic("there's nothing to erase")
  :keys("b")
}

fn Walker.interruption(edit self) -> Text {
  @rng.choice(["s", "f", "q"]) else panic("it's not empty")
}

// If she never slips, no stake may be called wrong either.
test "a walker who does what the screen says ends with each plot's own scores" (
  seed: u64,
  can_slip: Bool,
) {
  set_time_limit(120s)
  var walker = Walker { rng: random.new(seed), route: two_rows(), can_slip }
  var tablet = Tablet.new(Sheet.new(walker.route)), move = Move.restart
  for _ in 0..1000 {
    screen = tablet.play(move).text()
    if tablet.form.sheet.is_finished { break }
    move = if tablet.form.has_quit or walker.one_in(40) { :restart } else { walker.answer(screen) }
  }

  for plot, rating in final_ratings(tablet.form.sheet) {
    expect rating.scores
      == if rating.has_second_look { looks(plot).without_flag() } else { looks(plot) }
    expect looks(plot).is_flagged or not rating.has_second_look
  }
}
