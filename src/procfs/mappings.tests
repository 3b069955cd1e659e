const web = Program { name: "web", device: 65024, inode: 77 }

// Each file is given as its device, its inode and its path.
fn locate_among(files: [Str]) -> Reading<Location> {
  locate(web, files.map(file => "55e850fa8000-55e850faa000 r--p 00000000 {file}\n").join(""))
}

fn stale_at(path: Str) -> Reading<Location> { :known(Location { path, is_stale: true }) }

test "the program is told from other files by its device and inode" {
  expect locate_among([
    "fe:00 770                        /usr/lib/libc.so.6 (deleted)",
    "fe:00 77                         /my  app/web (deleted)",
    "00:00 0 ",
    "00:00 0                          [anon:a/b]",
    "00:01 77                         /dev/zero (deleted)",
  ]) == stale_at("/my  app/web")
}

test "its inode is enough if no line has its device" {
  expect locate_among(["00:1f 77 /web (deleted)", "00:1f 78 /libc"]) == stale_at("/web")
}

test "a program that's deleted while the lines are read is found" {
  expect locate_among(["fe:00 77 /web", "fe:00 77 /web (deleted)"]) == stale_at("/web")
  expect locate_among(["fe:00 77 /web"]) == :known(Location { path: "/web" })
}

test "a program that has no line, or two paths, is unknown" {
  expect locate_among([]) == :unreadable(:missing)
  expect locate_among(["fe:00 78 /web (deleted)"]) == :unreadable(:missing)
  expect locate_among(["fe:00 77 /web (deleted)", "fe:00 77 /db (deleted)"])
    == :unreadable(:ambiguous)
}

test format_device {
  65024   => "fe:00"
  66306   => "103:02"
  1048620 => "00:12c"
}

test location_of {
  "/web (deleted) (deleted)"   => stale_at("/web (deleted)")
  "/a (deleted)/web (deleted)" => stale_at("/a (deleted)/web")
  `/a\b (deleted)`             => stale_at(`/a\b`)
  `/a\012b (deleted)`          => :unreadable(:ambiguous)
  "/memfd:web (deleted)"       => stale_at("/memfd:web")
  "/memfd:x/web (deleted)"     => :unreadable(:ambiguous)
}
