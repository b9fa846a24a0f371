// The line that tells the user something, and what clears it.
import system { FakeDisk }
import ../driver { Driver, frame_after, screen_after }
import ../typing { ctrl_a, ctrl_h, escape, left, pasted, right, shift_left, up }

with Fs, Disk, FileInfo, FileControl = FakeDisk.new()

test "a refusal is explained until the next key" {
  expect screen_after("e{up}").contains("No string in that direction")
  expect screen_after("e{up}{right}") == screen_after("e")
}

test "the first key clears the notice of kept work, whichever it is, and does its usual job" {
  key = each("g", "?", "u", "\t", left, escape, ctrl_h, ctrl_a, shift_left)
  usual = screen_after(key)
  Fs.files["song.unsaved-1.json"] = []
  expect screen_after("").contains("\nUnsaved work was kept in song.unsaved-1.json.\n")
  expect screen_after(key) == usual
}

test "the notice of kept work outlasts a resize and a paste, and only it is cleared by Ctrl-A" {
  Fs.files["ode.unsaved-1.json"] = []
  kept = "Unsaved work was kept in ode.unsaved-1.json."
  var driver = Driver.new("ode.json")
  expect driver.screen_after("").contains(kept)

  driver.session.resize((100, 30))
  expect driver.screen_after("").contains(kept)
  expect driver.screen_after(pasted("cd")).contains(kept)
  expect not driver.screen_after(ctrl_a).contains(kept)

  expect driver.screen_after("cs").contains("Saved ode.json.")
  expect driver.screen_after(ctrl_a).contains("Saved ode.json.")
  expect not driver.screen_after(left).contains("Saved")
}

test "a notice of two lines hides nothing on a screen of 80 by 24" {
  screen = frame_after("cs", name: "n".repeat(70)).text()
  expect ["hand    1", "E2   ╟", "19    21", "Saved", "n.json.", "q quit"].all(
    text => screen.contains(text)
  )
}
