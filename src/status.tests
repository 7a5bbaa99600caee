import system { FakeDisk }
import ./course { Lesson }
import ./filling { Filling }
import ./samples { layout_of, piece_of }

test "each file has a line, with the path to open"
    with Fs, Disk, FileInfo, FileControl = FakeDisk.new() {
  home = Shelf { folder: "home" }
  _ = home.take_over()
  files: List<(Text, List<Int>)> = [("a", [0, 1, 2]), ("one", [0, 2]), ("b", []), ("two", [0])]
  for (name, pieces) in files {
    var filling = Filling.begin(home, name, layout_of(10_000))
    for index in pieces { _ = filling.store(piece_of(10_000, index)) }
  }

  home.finish("a")
  lessons: List<Lesson> = [
    Lesson { file: "one", seconds: 165, worksheets: ["a"] },
    Lesson { file: "two", seconds: 3600, worksheets: ["b"] },
    Lesson { file: "three", seconds: 5 },
  ]
  expect report(Course { lessons }, home, false) == """
    finished/a: complete
    partial/one: bytes 0-4095, 8192-9999 of 10000; 1:07 of 2:45 ready
    partial/b: 0 bytes of 10000
    partial/two: bytes 0-4095 of 10000; 0:00 of 60:00 ready
    three: not started; 0:00 of 0:05 ready
    1 minute ready
    """
}
