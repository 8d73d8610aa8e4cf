// These run the real main on a simulated machine, as several copies in turn or at once.
import bytes
import io
import server/scenarios {
  DiskFault, becomes_true, main_host, read_file_bytes, set_disk_fault, wait,
}
import ./helpers { first_trail, par_keys }
import ./logbook { Logbook }
import ./program_tests/machine {
  SimulatedGame, at_home, cannot_write, disk_changes, launch, logbook_path, on_first_trail,
  set_folder_writable,
}

test "what couldn't be written is saved by the next change, or by quitting" with scenarios {
  at_home(() => {
    game = launch(on_first_trail)
    game.press(">", ["Steps 1"])
    set_disk_fault(each(DiskFault.full, DiskFault.error))
    game.press(">", ["Steps 2", "Not saving: can't write the logbook"])
    set_disk_fault(:ok)
    is_changed = each(true, false)
    if is_changed {
      game.press(">", ["Steps 3"])
      expect not game.shows(["Not saving"])
    }

    game.quit()
    _ = launch("", [if is_changed { "Steps 3" } else { "Steps 2" }])
  })
}

test "a disk that hangs doesn't hold up play, or quitting for ever" with scenarios {
  at_home(() => {
    game = launch(on_first_trail)
    game.press(">", ["Steps 1"])
    set_disk_fault(:stalled("/home/ann"))
    game.press(">", ["Steps 2"])
    game.press(">", ["Steps 3"])
    expect becomes_true(10s, () => game.shows(["Not saving: can't write the logbook"]))
    game.send("q")
    expect game.process.wait_for_exit(30s) == 0
    expect game.process.stderr().contains("mules: can't write the logbook")
    set_disk_fault(:ok)
    _ = launch("", ["Steps 1"])
  })
}

test "whatever fails during a save, the logbook opens with all that it held" with scenarios {
  set_time_limit(120s)
  at_home(() => {
    launch(on_first_trail).quit("><{par_keys}r>")
    simulate(() => {
      game = SimulatedGame.new("")
      wait(1s)
      game.send(">")
      wait(1s)
      game.process.signal(:kill)
    })

    game = launch("", ["Best 15"])
    expect not game.shows(["Not saving"]) and (game.shows(["Steps 1"]) or game.shows(["Steps 2"]))
  })
}

test "a clear that couldn't be written is saved with no key pressed" with scenarios {
  at_home(() => {
    game = launch(on_first_trail)
    game.press("><", ["Steps 2"])
    set_folder_writable(false)
    game.press(par_keys, ["Best 15 · Par 13", cannot_write])
    wait(5s)
    set_folder_writable(true)
    wait(2s)
    expect not game.shows(["Not saving"])
    game.process.signal(:kill)
    _ = launch("", ["Steps 15", "Best 15 · Par 13"])
  })
}

test "striking off that couldn't be written is saved with the logbook still open" with scenarios {
  at_home(() => {
    game = launch(on_first_trail)
    game.press(">>", ["Steps 2"])
    set_disk_fault(:full)
    game.press("lxy", ["No trails yet.", cannot_write])
    set_disk_fault(:ok)
    wait(2s)
    expect game.shows(["No trails yet."]) and not game.shows(["Not saving"])
    game.process.signal(:kill)
    launch("", ["Steps 0"]).press("l", ["No trails yet."])
  })
}

type Breakdown = full | failing | hung | read_only | gone
type Page = trail | logbook | rules | too_small

type Turn =
  | move
  | strike_off
  | break_disk(Breakdown)
  | mend_disk
  | pause(tenths: u8)
  | play_on
  | rest(Page)
  | suspend(Page)

type Turns = List<Turn> where it.size <= 12

// A player on the first trail, who counts the steps that the logbook ought to hold.
type Sitting { game: SimulatedGame, steps: Int = 0, breakdown: Breakdown? = none }

fn steps_on_disk() -> Int? {
  contents = try read_file_bytes(logbook_path)
  logbook = try bytes.try_decode<Logbook>(contents[4..])
  logbook.entries.get(first_trail)?.attempt.moves.size else 0
}

fn Sitting.move(edit self) {
  @game.send(if @steps % 2 == 0 { ">" } else { "<" })
  @steps += 1
  wait(40ms)
}

// Swaps the folder with a file, or back. That's one step, or the game could make another between.
fn swap_folder_and_file() {
  main_host().run_function(() => {
    if not io.exists("/home/ann/aside") { io.save("/home/ann/aside", "") }
    expect io.swap("/home/ann/aside", "/home/ann/.local/state/mules")
  })
}

fn Sitting.break_disk(edit self, how: Breakdown) {
  @mend_disk()
  @breakdown = how
  match how {
    :full => set_disk_fault(:full, optional: true)
    :failing => set_disk_fault(:error, optional: true)
    :hung => set_disk_fault(:stalled("/home/ann"), optional: true)
    :read_only => set_folder_writable(false)
    :gone => swap_folder_and_file()
  }
}

fn Sitting.mend_disk(edit self) {
  match @breakdown.take() else return {
    :full | :failing | :hung => set_disk_fault(:ok)
    :read_only => set_folder_writable(true)
    :gone => swap_folder_and_file()
  }
}

// Keeps moving for two seconds, by when the moves from before that have to be saved.
fn Sitting.play_on(edit self) {
  owed = @steps
  for _ in 0..10 {
    @move()
    wait(160ms)
  }

  if @breakdown is none {
    expect steps_on_disk() is some(saved) and owed <= saved <= @steps
  }
}

fn Sitting.on_page(edit self, page: Page, act: fn(edit Sitting)) {
  toggle = match page {
    :logbook => "l"
    :rules => "?"
    :trail | :too_small => ""
  }

  @game.send(toggle)
  if page is :too_small { @game.process.resize(60, 24) }
  wait(40ms)
  act(edit self)
  @game.process.resize(80, 24)
  wait(40ms)
  @game.send(toggle)
}

// A suspended game can't save, so all has to be saved by then if writing works.
fn Sitting.suspend(self) {
  _ = @game.suspend()
  if @breakdown is none { expect steps_on_disk() == @steps }
  @game.process.signal(:cont)
  wait(1s)
}

// Mends the disk. All has to be saved two seconds later, and nothing written after that.
fn Sitting.rest(edit self) {
  @mend_disk()
  wait(2s)
  expect steps_on_disk() == @steps and not @game.shows(["Not saving"])
  changes = disk_changes()
  wait(2s)
  expect disk_changes() == changes
}

fn Sitting.take_turn(edit self, turn: Turn) {
  match turn {
    :move => @move()
    :strike_off => {
      @game.send("lxyl")
      @steps = 0
      wait(40ms)
    }
    :break_disk(how) => @break_disk(how)
    :mend_disk => @mend_disk()
    :pause(tenths) => wait(100ms * Int(tenths))
    :play_on => @play_on()
    :rest(page) => @on_page(page, (edit it) => it.rest())
    :suspend(page) => @on_page(page, (edit it) => it.suspend())
  }
}

fn sit(turns: [Turn]) {
  at_home(() => {
    var sitting = Sitting { game: launch(on_first_trail) }
    for turn in turns { sitting.take_turn(turn) }
    sitting.rest()
  })
}

test "a save survives its folder going just as a hung disk answers" with scenarios {
  sit([:break_disk(:hung), :move, :suspend(:rules), :break_disk(:gone)])
}

test "nothing stays unsaved for two seconds while writing works" (turns: Turns) with scenarios {
  sit(turns)
}
