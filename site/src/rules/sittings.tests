// Whole sittings at random, with pauses, undoing, unticking, reloads and a device's clock that
// jumps back. After every step, the run has to agree with a plain drill and a plain stopwatch.
import json
import random
import ./debrief
import ./drill { Drill, Move, Taking }
import ./plain_drill { PlainDrill, Turn }
import ./run { Run }
import ./script { Id, Script }
import ./tangles { expect_only_true_news, expect_within_limits, some_script }

type Deed =
  | play(Move)
  | skip_lull
  | undo
  | untick(action: Id, number: Int)
  | pause
  | resume
  | set_clock_back(Duration)
  | reload
  | stop

type PlainSitting {
  drill: PlainDrill,
  moves: List<(Int, Move)> = [],
  ms: Int = 0,
  is_paused: Bool = false,
  is_over: Bool = false,
}

fn replayed(script: Script, moves: [(Int, Move)], end: Int) -> PlainDrill? {
  var plain = PlainDrill(script)
  for (second, move) in moves {
    plain.wait_until(second)
    if not plain.play(move) { return none }
  }

  plain.wait_until(end)
  plain
}

fn PlainSitting.pass(edit self, time: Duration) {
  if not @is_paused and not @is_over { @ms += time.ms() }
  @drill.wait_until(@ms / 1000)
}

fn PlainSitting.play(edit self, move: Move) -> Bool {
  if @is_over or not @drill.play(move) { return false }
  @moves.push((@ms / 1000, move))
  if move is :skip(to) { @ms = to * 1000 }
  if move is :read_out(_) { @is_paused = false }
  true
}

fn PlainSitting.undo(edit self) {
  if @is_over { return }
  (second, move) = @moves.pop() else return
  if move is :skip(to) { @ms -= (to - second) * 1000 }
  @drill = replayed(@drill.script, @moves, @ms / 1000) else panic("Those moves were made before.")
}

fn PlainSitting.untick(edit self, action: Id, number: Int) -> Bool {
  if @is_over { return false }
  var others = copy @moves, positions = List<Int>()
  for position, (_, move) in @moves {
    if move == :act(action) { positions.push(position) }
  }

  if positions.get(number - 1) is some(position) { _ = others.remove(position) }
  @drill = replayed(@drill.script, others, @ms / 1000) else return false
  @moves = others
  true
}

fn some_deed(edit rng: random.Rng, plain: PlainDrill) -> Deed {
  // Most moves are on a card that's there, or few of them would apply.
  card = plain.offered().first() else (30 + rng.below(3))
  inject = 30 + rng.below(3)
  clue = plain.heard.last()?.inject else inject
  match rng.below(112) {
    0..=13 => :play(:act(10 + rng.below(3)))
    14..=27 => :play(:read_out(card))
    28..=31 => :play(:read_out(inject))
    32..=38 => :play(:postpone(card))
    39..=40 => :play(:drop(inject))
    41..=43 => :play(:mark_answered(inject))
    44..=46 => :play(:set_aside(inject))
    47..=49 => :play(:mark_repeat_answered(clue, 2 + rng.below(2)))
    50..=52 => :play(:set_repeat_aside(clue, 2 + rng.below(2)))
    53..=58 => :play(:hold_news(rng.below(2) == 0))
    59..=60 => :play(:note(if rng.below(2) == 0 { "Noted" } else { " " }))
    61..=70 => :skip_lull
    71..=80 => :undo
    81..=86 => :untick(10 + rng.below(3), 1 + rng.below(2))
    87..=89 => :pause
    90..=92 => :resume
    93..=96 => :set_clock_back(700ms * rng.below(100))
    97..=98 => :reload
    99..=109 => :play(:bring_forward(inject))
    110 => :play(:bring_forward(20 + rng.below(3)))
    else => :stop
  }
}

fn expect_same_drill(drill: Drill, plain: PlainDrill) {
  expect drill.now == plain.now and drill.facts.in_trouble == Set.of(plain.in_trouble)
  expect drill.offered().map(it => it.id) == plain.offered() and drill.tray == plain.pile
  expect drill.end_of_lull().map(it => Int(it)) == plain.end_of_lull()
  expect_only_true_news(drill)

  turns = drill.entries.filter_map(entry => match entry.event {
    :happened(id) => some(Turn { at: entry.at, consequence: id, has_happened: true })
    :averted(id, _) => some(Turn { at: entry.at, consequence: id, has_happened: false })
    else => none
  })

  expect turns == plain.turns
  expect drill.responses.readings.map(
    it => (it.card.inject, it.card.number, Int(it.at), it.response_time())
  ) == plain.heard.map(it => (it.inject, it.number, it.at, it.took))
  expect drill.responses.readings.map(it => it.outcome is :awaited)
    == plain.heard.map(it => it.is_open)
}

fn expect_same_debrief(drill: Drill, sitting: PlainSitting) {
  plain = sitting.drill
  expect debrief.clues(drill).map(it => (it.inject.id, it.card.number, it.due_at)) == plain.dealt
  expect debrief.clues(drill)
      .filter_map(it => it.reading())
      .sorted_by(it => (it.card.inject, it.nth))
    == drill.responses.readings.sorted_by(it => it.card.inject)

  times = plain.heard.filter_map(it => it.took).sorted()
  summary = debrief.summary(drill)
  expect summary.answered == times.size and summary.slowest?.response_time() == times.last()
  expect summary.asked == times.size + plain.heard.count(it => it.can_be_answered)
  expect summary.never_heard == plain.dealt.size - plain.heard.size

  var middle = copy times
  while middle.size > 2 { middle = middle[1..middle.size - 1] }
  expect summary.median == match middle {
    [only] => some(only)
    [shorter, longer] => some((shorter + longer) / 2)
    else => none
  }

  for position, heard in plain.heard {
    var skipped = 0
    for second in heard.at..heard.at + (heard.took else 0) {
      skipped += sitting.moves.count(((from, move)) => move is :skip(to) and from <= second < to)
    }

    expect debrief.skipped_within(drill, drill.responses.readings[position]) == skipped
  }
}

test "a run agrees with a plain one, whatever is done to it" (seed: u32) {
  set_time_limit(2m)

  // Some tangles turn up only once in hundreds of sittings.
  var rng = random.new(seed)
  for _ in 0..30 { expect_same_sitting(edit rng) }
}

fn expect_same_sitting(edit rng: random.Rng) {
  var wall = Clock.now()
  script = some_script(edit rng)
  var run = Run(script, wall), sitting = PlainSitting { drill: PlainDrill(script) }

  for _ in 0..40 {
    time = 350ms * rng.below(6)
    wall += time
    sitting.pass(time)

    match some_deed(edit rng, sitting.drill) {
      :play(move) => expect run.play(move, wall) == sitting.play(move)
      :skip_lull => expect run.skip_lull(wall)
        == (sitting.drill.end_of_lull() is some(end) and sitting.play(:skip(end)))
      :undo => {
        run.undo(wall)
        sitting.undo()
      }
      :untick(action, number) => {
        shown = run.drill_at(run.time(wall)).takings(action).get(number - 1)
        taking = shown else Taking { action, number, at: 0 }
        expect run.untick(taking, wall) == sitting.untick(action, number)
      }
      :pause => {
        run.pause(wall)
        sitting.is_paused = true
      }
      :resume => {
        run.resume(wall)
        sitting.is_paused = false
      }
      :set_clock_back(jump) => {
        // Until the page notices, the drill may show an earlier second, but must be right for that.
        shown = run.time(wall - jump)
        expect shown <= run.time(wall)
        earlier = replayed(script, sitting.moves, shown) else panic("Those moves were made before.")
        expect earlier.now == shown
        expect_same_drill(run.drill_at(shown), earlier)

        run.carry_on(wall, wall - jump)
        wall -= jump
      }
      :reload => run = json.decode<Run>(json.encode(run))
      :stop => {
        run.stop(wall)
        sitting.is_over = true
      }
    }

    expect_same_drill(run.drill_at(run.time(wall)), sitting.drill)
  }

  run.stop(wall)
  expect_same_drill(run.final_drill(), sitting.drill)
  expect_same_debrief(run.final_drill(), sitting)
  expect_within_limits(run.final_drill())
}
