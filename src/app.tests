import system { FakeDisk }

with Fs, Disk, FileInfo, FileControl = FakeDisk.new()

test "work can be kept again and again for a piece of any name" {
  name = each(
    each("a", "é", "🎸").repeat(250).first_bytes(each(238..=250)),
    ".",
    "..",
    "a b*",
    "ode.unsaved-1",
  )

  file_name = "{name}.json"
  state = App.open("./{file_name}")
  for _ in 0..11 { _ = state.rescue() }
  expect Fs.files.size == 11
}
