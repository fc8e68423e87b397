import system { FakeDisk, FakeStdin }
import ./index { Index }
import ./thresholds { Percent }

fn disk_with(text: Str) -> FakeDisk {
  var disk = FakeDisk.new()
  disk.files["shop"] = copy text.bytes
  disk
}

// With no `piece_bytes`, it reads the text as a stream.
fn read_text(text: Str, batch_bytes: Size, piece_bytes: Size?) -> Receipts {
  with Stdin = FakeStdin.new(text), Fs, Disk, FileInfo, FileControl = disk_with(text) {
    piece = piece_bytes else return read_stream(io.stdin(), Sizes { batch_bytes })
    read_file(io.open("shop"), :receipts(1), Sizes { batch_bytes, piece_bytes: piece })
  }
}

test "the counts don't depend on where batches end, or on which is parsed first" {
  batch_bytes = each(1, 12, 1000)
  piece_bytes: Size? = each(none, 1, 10, 1000)
  simulate(only: [], () => {
    receipts =
      read_text("\u{feff}tea,jam\n\njam*2,ham\r\nham,ham,tea\njam", batch_bytes, piece_bytes)
    expect receipts.count == 4 and receipts.sales == [2, 3, 2]
    expect List.filled_by(3, n => receipts.catalog.spelling(n).utf8_lossy())
      == ["tea", "jam", "ham"]
  })
}

test "the first bad line is the one that's reported, with its number in the whole input" {
  batch_bytes = each(1, 12, 1000)
  piece_bytes: Size? = each(none, 1, 10, 1000)
  simulate(only: [], () => {
    expect read_text("tea,jam\n\nham\negg\ntea*x\n*2\n", batch_bytes, piece_bytes) fails BadLine {
      line: 5,
      problem: :bad_quantity,
    }
  })
}

test "a count that wouldn't fit is refused" {
  var receipts = Receipts { ..Receipts.new(), count: u32.max_value() - 1 }
  receipts.add(Batch.parse("tea\n"))
  expect receipts.add(Batch.parse("tea\n")) fails TooManyReceipts {}
}

test "an upper bound on sales that wouldn't fit is still an upper bound" {
  var receipts = Receipts.new()
  for _ in 0..2 {
    receipts.add(Batch { ..Batch.parse("tea\n"), sales: [1 << 31] })
  }

  expect receipts.sales == [u32.max_value()]
}

// Supplies one receipt, and then fails.
shared type BrokenStdin { has_supplied: Bool = false }

BrokenStdin is Stdin {
  fn open_file(self) -> Stdin.open_file { :stream }

  fn stat_file(self) -> Stdin.stat_file { :stream }

  fn read(self, _max_bytes: Int) -> Stdin.read { panic("a Reader calls read_into") }

  fn read_into(edit self, edit into: [u8]) -> Stdin.read_into {
    if @has_supplied { return :failed(:denied) }
    @has_supplied = true
    into[..4].copy_from("tea\n")
    :ok(4)
  }
}

test "a read that fails partway isn't taken for the end" with Stdin = BrokenStdin {} {
  expect read_stream(io.stdin(), Sizes { batch_bytes: 4 }) fails io.Error { reason: :denied, .. }
}

test "a file gives what a stream does, wherever it's cut" (fields: List<u8>, batch: u8, piece: u8) {
  choices: List<Text> = ["\n", "\r\n", ",tea", ",jam*2,", ",a name that's longer than a piece"]
  text = fields.map(field => choices[field % 5]).join("")
  expected = read_text(text, 1000, none)
  found = read_text(text, 1 + batch % 40, 1 + piece % 20)
  expect found.count == expected.count and found.line_count == expected.line_count
  expect found.sales == expected.sales
}

test "only the input's first bytes can be a byte-order mark" {
  piece_bytes: Size? = each(none, 1, 1000)
  expect read_text("\u{feff}", 1, piece_bytes).count == 0
  expect read_text("\u{feff}\u{feff}tea", 1, piece_bytes) fails BadLine { line: 1, .. }
  expect read_text("\n\u{feff}tea", 1, piece_bytes) fails BadLine { line: 2, .. }
}

test "a disk that fails gives an error, and never part of the receipts" {
  is_stream = each(false, true)
  with Fs, Disk, FileInfo, FileControl = disk_with("tea,jam\nham\n".repeat(4)) {
    simulate(() => {
      sizes = Sizes { batch_bytes: 20, piece_bytes: 10 }
      receipts = {
        if is_stream {
          read_stream(io.reader("shop"), sizes)
        } else {
          read_file(io.open("shop"), :receipts(1), sizes)
        }
      } catch io.Error(_) {
        return
      }

      expect receipts.count == 8 and receipts.sales == [4, 4, 4]
    })
  }
}

test "a file that has become shorter isn't taken to have ended" {
  with Fs, Disk, FileInfo, FileControl = disk_with("tea\n") {
    jobs: List<List<Stretch>> = [[Stretch { start: each(0, 6), end: 8 }]]
    expect read_stretches(io.open("shop"), 8, jobs, none, Sizes {}) fails io.Error {
      reason: :busy,
      ..,
    }
  }
}

// A sample of this has 400 lines, from the start of the file and from its middle.
fn read_with_sample(rarely: Str, support: Support) -> Receipts {
  text = "tea,jam\n".repeat(1000) + rarely + "tea,jam\n".repeat(50_200)
  with Fs, Disk, FileInfo, FileControl = disk_with(text) {
    read_file(io.open("shop"), support, Sizes { batch_bytes: 100_000, piece_bytes: 1600 })
  }
}

test "a product that the sample misses has its baskets listed just if it may be frequent" {
  set_time_limit(120s)
  count = each(9_999, 10_000)
  receipts = read_with_sample("a\n".repeat(count), :receipts(10_000))
  expect receipts.count == 51_200 + count and receipts.sales == [51_200, 51_200, u32(count)]
  listed = Index.new(receipts, 1).shelves.sum(shelf => shelf.baskets_of(2).size)
  expect listed == if count == 10_000 { count } else { 0 }
}

test "repeats on a line don't make a product that the sample misses frequent" {
  set_time_limit(120s)
  expect read_with_sample("a,a\n".repeat(6000), :share(Percent.of(20))).sales
    == [51_200, 51_200, 6000]
}

test "empty lines don't make a product that the sample misses seem rare" {
  set_time_limit(120s)
  receipts = read_with_sample("a\n\n".repeat(12_800), :share(Percent.of(20)))
  expect receipts.count == 5 * 12_800
  expect Index.new(receipts, 12_800).shelves.sum(shelf => shelf.baskets_of(2).size) == 12_800
}

test "a bad line in the sample isn't reported before an earlier one" {
  set_time_limit(120s)
  expect read_with_sample("*2\n" + "a*\n".repeat(100_000), :receipts(10_000)) fails BadLine {
    line: 1001,
    problem: :no_name,
  }
}
