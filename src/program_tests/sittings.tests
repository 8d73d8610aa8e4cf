// Drawn sittings, in which the disk breaks and recovers while a player moves, rests and suspends.
import bytes
import io
import server/scenarios { main_host, read_file_bytes, set_disk_fault, wait }
import /src/helpers { first_trail }
import /src/logbook { Logbook }
import ./machine {
  SimulatedGame, at_home, disk_changes, launch, logbook_path, on_first_trail, set_folder_writable,
}

type Breakdown = full | failing | hung | read_only | gone
type Screen = trail | logbook | rules | too_small

type Turn =
  | move
  | strike_off
  | break_disk(Breakdown)
  | mend_disk
  | pause(tenths: u8)
  | play_on
  | rest(Screen)
  | suspend(Screen)

type Turns = List<Turn> where it.size <= 12

// A player on the first trail, who counts the steps that the logbook ought to hold.
type Sitting { game: SimulatedGame, steps: Int = 0, breakdown: Breakdown? = none }

fn steps_on_disk() -> Int? {
  contents = try read_file_bytes(logbook_path)
  logbook = try bytes.try_decode<Logbook>(contents[4..])
  logbook.entries.get(first_trail)?.attempt.moves.size else 0
}

fn Sitting.move(edit self) {
  @game.send(if @steps % 2 == 0 { ">" } else { "<" })
  @steps += 1
  wait(40ms)
}

// Swaps the folder with a file, or back. That's one step, or the game could make another between.
fn swap_folder_and_file() {
  main_host().run_function(() => {
    if not io.exists("/home/ann/aside") { io.save("/home/ann/aside", "") }
    expect io.swap("/home/ann/aside", "/home/ann/.local/state/mules")
  })
}

fn Sitting.break_disk(edit self, how: Breakdown) {
  @mend_disk()
  @breakdown = how
  match how {
    :full => set_disk_fault(:full, optional: true)
    :failing => set_disk_fault(:error, optional: true)
    :hung => set_disk_fault(:stalled("/home/ann"), optional: true)
    :read_only => set_folder_writable(false)
    :gone => swap_folder_and_file()
  }
}

fn Sitting.mend_disk(edit self) {
  match @breakdown.take() else return {
    :full | :failing | :hung => set_disk_fault(:ok)
    :read_only => set_folder_writable(true)
    :gone => swap_folder_and_file()
  }
}

// Keeps moving for two seconds, by when the moves from before that have to be saved.
fn Sitting.play_on(edit self) {
  owed = @steps
  for _ in 0..10 {
    @move()
    wait(160ms)
  }

  if @breakdown is none {
    expect steps_on_disk() is some(saved) and owed <= saved <= @steps
  }
}

fn Sitting.on_screen(edit self, screen: Screen, act: fn(edit Sitting)) {
  toggle = match screen {
    :logbook => "l"
    :rules => "?"
    :trail | :too_small => ""
  }

  @game.send(toggle)
  if screen is :too_small { @game.process.resize(60, 24) }
  wait(40ms)
  act(edit self)
  @game.process.resize(80, 24)
  wait(40ms)
  @game.send(toggle)
}

// A suspended game can't save, so all has to be saved by then if writing works.
fn Sitting.suspend(self) {
  _ = @game.suspend()
  if @breakdown is none { expect steps_on_disk() == @steps }
  @game.process.signal(:cont)
  wait(1s)
}

// Mends the disk. All has to be saved two seconds later, and nothing written after that.
fn Sitting.rest(edit self) {
  @mend_disk()
  wait(2s)
  expect steps_on_disk() == @steps and not @game.shows(["Not saving"])
  changes = disk_changes()
  wait(2s)
  expect disk_changes() == changes
}

fn Sitting.take_turn(edit self, turn: Turn) {
  match turn {
    :move => @move()
    :strike_off => {
      @game.send("lxyl")
      @steps = 0
      wait(40ms)
    }
    :break_disk(how) => @break_disk(how)
    :mend_disk => @mend_disk()
    :pause(tenths) => wait(100ms * Int(tenths))
    :play_on => @play_on()
    :rest(screen) => @on_screen(screen, (edit it) => it.rest())
    :suspend(screen) => @on_screen(screen, (edit it) => it.suspend())
  }
}

fn sit(turns: [Turn]) {
  at_home(() => {
    var sitting = Sitting { game: launch(on_first_trail) }
    for turn in turns { sitting.take_turn(turn) }
    sitting.rest()
  })
}

test "a save survives its folder going just as a hung disk answers" with scenarios {
  sit([:break_disk(:hung), :move, :suspend(:rules), :break_disk(:gone)])
}

test "nothing stays unsaved for two seconds while writing works" (turns: Turns) with scenarios {
  sit(turns)
}
