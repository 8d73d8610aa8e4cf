import ./helpers { drive, sample }
import ./trail { Ramps }
import ./walker { carrier }

fn picture(canyon: Canyon, selected: Id) -> Text {
  var frame = Frame.new((width(canyon.trail), height))
  draw(edit frame, canyon, selected)
  frame.text()
}

test "a string on a ramp has its ropes numbered, and a loose mule grazes" {
  var canyon = sample([1, 0], [2], :uphill_end)
  drive(edit canyon, carrier, ">^")
  drive(edit canyon, 3, "2")
  expect picture(canyon, carrier).lines()[..10] == [
    "                              ▼",
    "                           1▗▄█▄▖",
    "                           ╭ ▞M▚",
    "                           │ ▐ ▌",
    "                           │▜█████▄█████▛",
    "                           │",
    "                 ▝▟▄2   ▝▟▄│                     ▗▄█▄▖  ▄▙▘",
    "              ▞█A██▘─▞█B██▘╯                      ▞R▚  ─▝██r█▚ ▟██r█▚",
    "               ▌▌▐▐   ▌▌▐▐                        ▐ ▌    ▌▌▐▐  ▘▌▌▐▐",
    "◀ Rim ▄██████▄██████▄██████▄██████▄██████▄Stop A▄██████▄Stop B▄River▶",
  ]
}

test "only the ramps that a ledge has are drawn" {
  ramps = each(Ramps.all)
  text = picture(sample([0], [1], ramps), carrier)
  expect text.contains(rising_slope) == (ramps != :downhill_end)
  expect text.contains(falling_slope) == (ramps != :uphill_end)
}

test "a stop is ticked off, and its mule is no longer drawn" {
  var canyon = sample([1, 0], [])
  drive(edit canyon, carrier, ">>>>>>")
  text = picture(canyon, carrier)
  expect text.contains(" A ✓") and text.contains("Stop B") and not text.contains("█A█")
}
