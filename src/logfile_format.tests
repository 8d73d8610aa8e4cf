import codec
import ./helpers { game_after, logbook_after, logbook_with }

test "damage to any byte is noticed, and so is a file that's cut short or has grown" {
  whole = encode(logbook_after(13)).contents
  for at in 0..whole.size {
    var changed = copy whole
    changed[at] ^= 1
    expect decode(changed) is none and decode(whole[..at]) is none
  }

  expect decode(whole + [0]) is none
}

test "a logbook from before trails could be struck off still opens" {
  // That program wrote this after h and → on level 1, trail 1.
  written = "6cd979cb820728abed82766b447c01c0b1856282766b447c01c0b18586e1193b368d643e6d767c1f"
    + "f9e0008334076f517e59a2025e5aebd900c13682c04d5100c13682c04d51e000822a53019d000d01"
    + "821c5d7871e0e0"
  var game = game_after(hints: 1)
  game.command(:walk(:downhill))
  expect decode(codec.from_hex(written) else panic("it's hex"))?.logbook
    == logbook_with(game.entry())
}

test "a logbook is written byte for byte as it has been since trails could be struck off" {
  written = "1db36a43830728a2e0abed82766b447c01c0b185606282766b447c01c0b18586e1193b368d643e6d"
    + "767c1ff9e0008334076f517e59a3025e5aebd900c13682c04d5100c13682c04d5100c13682c04d51"
    + "e000822a53019d000d03821c5d7871e0e0"
  expect codec.hex(encode(logbook_after(3)).contents) == written
}
