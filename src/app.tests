import random
import ./game { Game }
import ./generator { generate }
import ./level { Level }
import ./puzzle { Puzzle }

type Step = new | other_level | back | hint | strike_off | wait

// A player's own record of a tour, which goes by the ticket's words and not by the App's fields.
type Diary {
  at: TrailId,
  hints: Map<TrailId, Int> = Map(),  // for each trail that has shown
  moves: Map<TrailId, Int> = Map(),  // for each trail in the logbook
  cleared: Set<TrailId> = Set(),
  left: List<TrailId> = [],
  last_shown: Puzzle? = none,
  wants_new: Bool = false,
}

fn Diary.leave_for(edit self, trail: TrailId, wants_new: Bool) {
  if @hints.has(@at) { @left.push(@at) }
  (@at, @wants_new) = (trail, wants_new)
}

fn Diary.go_back(edit self) {
  while @left.pop() is some(trail) {
    if trail == @at { continue }
    (@at, @wants_new) = (trail, false)
    return
  }
}

fn Diary.strike_off(edit self, trail: TrailId) {
  @moves.swap_remove(trail)
  if trail == @at { @wants_new = false }
}

// A trail shows at once if it has before, and otherwise only if the player waits for it.
fn Diary.look(edit self, waits: Bool) {
  while waits or @hints.has(@at) {
    puzzle = generate(@at.level, @at.number)
    if @wants_new and @last_shown is some(shown) and shown.is_same_as(puzzle) {
      @at.number += 1
      continue
    }

    _ = @hints.get_or_insert(@at, 0)
    (@last_shown, @wants_new) = (puzzle, false)
    return
  }
}

test "a tour agrees with a diary, even when keys come during scouting" (seed: Int) {
  set_time_limit(120s)

  // At level 1, trails 1427 to 1429 are the same.
  var rng = random.new(seed)
  var app = App.new(TrailId { level: :meeting, number: 1426 })
  var diary = Diary { at: app.tour.here }
  for _ in 0..50 {
    step = Step.all[rng.below(Step.all.size)]
    match step {
      :new => {
        app.tour.next_trail()
        diary.leave_for(TrailId { ..diary.at, number: diary.at.number + 1 }, wants_new: true)
      }
      :other_level => {
        (change, level) = if app.tour.here.level is :meeting {
          (1, Level.squeeze)
        } else {
          (-1, Level.meeting)
        }

        app.tour.change_level(change)
        diary.leave_for(TrailId { ..diary.at, level }, wants_new: false)
      }
      :back => {
        app.tour.go_back()
        diary.go_back()
      }
      :hint => if edit app.tour.game() is some(game) and not game.is_clear() {
        game.hint()
        diary.hints.increment(diary.at)
        diary.moves.increment(diary.at)
        if game.is_clear() { diary.cleared.add(diary.at) }
      }
      :strike_off => if rng.choice(diary.moves.keys()) is some(trail) {
        is_yes = rng.chance(0.7)
        app.open_logbook()
        app.ask_to_strike_off(trail)
        app.answer(is_yes)
        if is_yes and not diary.cleared.has(trail) { diary.strike_off(trail) }
      }
      :wait => while app.tour.game() is none { app.scout_on() }
    }

    app.update_logbook()
    diary.look(waits: step is :wait)
    expect app.tour.here == diary.at
    expect app.tour.game()?.hints == diary.hints.get(diary.at)
    if app.tour.game() is some(game) {
      expect game.attempt.moves.size == (diary.moves.get(diary.at) else 0)
    }

    expect Set.of(app.logbook.trails()) == Set.of(diary.moves.keys())
  }
}

fn App.wait(edit self) {
  while @tour.game() is none { @scout_on() }
  @update_logbook()
}

test "a trail that's struck off at any turn of its scouting starts afresh, even a repeat" {
  repeat = TrailId { level: :meeting, number: 28 }  // This is the same as trail 27.
  var played = Game.new(generate(:meeting, 28)), logbook = Logbook {}
  played.hint()
  logbook.enter(repeat, played.entry())
  var app = App.new(TrailId { ..repeat, number: each(u32(27), u32(28)) }, logbook)
  if app.tour.here != repeat {
    app.wait()
    app.tour.next_trail()
  }

  while app.tour.game() is none and app.tour.here == repeat {
    var struck = copy app
    struck.open_logbook()
    struck.ask_to_strike_off(repeat)
    struck.answer(true)
    expect struck.logbook.last_shown == app.logbook.last_shown
    struck.wait()
    expect struck.tour.here == repeat
      and struck.tour.game() == Game.new(played.attempt.puzzle, hints: 1)
    expect struck.logbook.entries.is_empty() and not struck.has_found_damage
    app.scout_on()
  }
}
