import system { FakeDisk, FakeStdout }

with Fs, Disk, FileInfo, FileControl = FakeDisk.new(), Console = FakeStdout.new()

test "a second run with larger pages forwards the first run's addresses" {
  publish("site", 300)
  expect io.read_text("site/list-part-2.html").contains(`<h2 id="List.push">`)

  publish("site", 10_000)
  expect io.read_text("site/list-part-2.html").contains(`Moved: <a href="index.html#List.push">`)
}

test "a damaged record stops the run before anything is written" {
  io.make_folders("site")
  io.save("site/locations.json", "\{")
  expect publish("site", 300) fails
  expect io.list_names("site") == ["locations.json"]
}
