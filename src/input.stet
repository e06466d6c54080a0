// Feeds a file or a stream to the Medit reader, and reads its long runs of records on all cores.
import cores
import io
import unix { FileInfo }
import ./medit { Piece, Run }
import ./mesh { Labeled, Mesh, Point }
import ./records { Progress }
import ./store { Buckets }
import ./tetrahedra { Listing }

// These only affect speed and memory.
pub data Sizes {
  window: Size = 1 << 18,  // the bytes that are read at once, which should stay in a core's cache
  piece: Size = 1 << 21,   // the bytes that a core takes at once, which make about one batch
  block: Size = 1 << 24,   // the bytes of a stream that are held at once
} where window > 0 and piece > 0 and block > 0

// The program's limits don't let it follow a link out of the folder that it may edit.
pub data LinkLeadsOut { cause: io.Error }

// A mesh that's ready to be read. Standard input is a stream if it can only be read in order, as
// from a pipe, and otherwise it's a file like any other.
pub type Opened = file(io.File) | stdin_stream

// Where a mesh came from, which is still known once it's closed.
pub type Origin = file(io.Stat) | stdin_stream

pub fn Opened.origin(self) -> Origin {
  match self {
    :file(file) => :file(file.stat())
    :stdin_stream => :stdin_stream
  }
}

// Opens standard input if there's no path.
pub fn open(path: Path?) -> Opened {
  if path is some(named) { return :file(open_file(named)) }
  file = io.open_stdin() else return :stdin_stream
  :file(file)
}

fn open_file(path: Path) -> io.File {
  FileInfo.forget_causes()
  io.open(path) catch e {
    // A denial that didn't come from the system came from the limits.
    if e.reason == :denied and FileInfo.take_cause(:denied) is none {
      fail LinkLeadsOut { cause: e }
    }

    fail e
  }
}

pub fn read_mesh(
  take opened: Opened,
  sizes: Sizes = Sizes {},
  reads_triangles: Bool = false,
) -> Mesh {
  match take opened {
    :file(file) => read_file(file, sizes, reads_triangles)
    :stdin_stream => read_stream(io.stdin(), sizes, reads_triangles)
  }
}

fn read_file(take file: io.File, sizes: Sizes, reads_triangles: Bool) -> Mesh {
  stat = file.stat()
  if stat.kind != :file {
    return read_stream(file.into_reader(), sizes, reads_triangles)
  }

  var reader = medit.Reader.new(stat.size, reads_triangles)
  file.fail_if_changed(() => feed(edit reader, :file(file), sizes))
  reader.finish()
}

// The blocks are small, so that little is read of any other file.
pub fn holds_mesh(take file: io.File) -> Bool {
  _ = read_stream(
    file.into_reader(),
    Sizes { block: 1 << 16 },
    reads_triangles: false,
  ) catch medit.BadFile(_) {
    return false
  }

  true
}

// Holds only a block of the text at a time, or one line if that's longer.
fn read_stream(take stream: io.Reader, sizes: Sizes, reads_triangles: Bool) -> Mesh {
  var reader = medit.Reader.new(reads_triangles: reads_triangles)
  loop {
    wanted = max(sizes.block, 2 * stream.buffered().size)
    if stream.fill(wanted) < wanted { break }
    last_line_feed = stream.buffered().find_last('\n') else continue
    feed(edit reader, :held(stream.buffered()[..last_line_feed + 1]), sizes)
    stream.skip(last_line_feed + 1)
  }

  feed(edit reader, :held(stream.buffered()), sizes)
  reader.finish()
}

type Source = file(read io.File) | held([u8])

// Returns how many bytes it read, which is less than `size` only at the end.
fn Source.read(self, at: Size, size: Size, edit buffer: List<u8>) -> Size {
  buffer.grow_to(size, 0)
  match self {
    :file(file) => file.read_at(at, edit buffer[..size])
    :held(text) => {
      found = text[min(at, text.size)..].first_items(size)
      buffer[..found.size].copy_from(found)
      found.size
    }
  }
}

// A window reaches this far past the last line start that's wanted, in the hope of finding its end.
const usual_line_bytes = 256

// Reads a window of whole lines that start from `at` and before `end`, and returns their size. That
// is only 0 at the end of the source.
fn Source.read_lines(self, at: Size, end: Size, window: Size, edit buffer: List<u8>) -> Size {
  require at < end

  var wanted = min(window, end - at + usual_line_bytes)
  loop {
    size = @read(at, wanted, edit buffer)
    last_start = min(end - at - 1, size)
    if buffer[last_start..size].find('\n') is some(offset) { return last_start + offset + 1 }
    if size < wanted { return size }
    if buffer[..size].find_last('\n') is some(last_line_feed) { return last_line_feed + 1 }
    wanted *= 2
  }
}

// Returns the first place from `start` and before `end` that follows a line feed, or else `end`.
fn Source.find_line(self, start: Size, end: Size, edit buffer: List<u8>) -> Size {
  require start > 0

  var at = start - 1, wanted = usual_line_bytes
  while at < end - 1 {
    size = @read(at, min(wanted, end - 1 - at), edit buffer)
    if buffer[..size].find('\n') is some(offset) { return at + offset + 1 }
    at += wanted
    wanted *= 2
  }

  end
}

fn feed(edit reader: medit.Reader, source: Source, sizes: Sizes) {
  var at: Size = 0, buffer = List<u8>()

  // The windows start small, so that a small file needs little memory.
  var window = min(sizes.window, 1 << 12)
  loop {
    size = source.read_lines(at, at + window, window, edit buffer)
    if size == 0 { return }
    is_one_run = reader.feed(buffer[..size])
    at += size

    // Starting the other cores only pays once a run has proved to be long.
    if is_one_run and window == sizes.window and reader.run() is some(run) {
      (reader, at) = read_run(replace(edit reader, medit.Reader.new()), run, source, at, sizes)
    }

    window = min(2 * window, sizes.window)
  }
}

type Flag { is_raised: Bool = false }

fn Flag.raise(edit self) { @is_raised = true }

fn Flag.is_up(self) -> Bool { @is_raised }

locked port RunEnded = Flag { raise, is_up }

data Total { reader: medit.Reader, end: Size, has_ended: Bool = false }

// Returns the reader, and where the run ended. Each core guesses that the run reaches its piece,
// and the pieces that turn out to be past the end are dropped.
fn read_run(
  take reader: medit.Reader,
  run: Run,
  source: Source,
  start: Size,
  sizes: Sizes,
) -> (medit.Reader, Size) {
  buckets = reader.buckets()
  with RunEnded = Flag {} {
    (total, _) = cores.fold_stream(
      start,
      (edit next) => if RunEnded.is_up() { none } else { replace(edit next, next + sizes.piece) },
      :in_order,
      Total { reader, end: start },
      at => read_piece(run, buckets, source, at, sizes),
      (edit total, take scanned) => {
        if total.has_ended { return }
        total.end += scanned.piece.progress.bytes
        total.has_ended = scanned.has_ended
        total.reader.add(take scanned.piece)
        if total.has_ended { RunEnded.raise() }
      },
    )

    (take total.reader, total.end)
  }
}

data Scanned { piece: Piece, has_ended: Bool }

// A piece has the lines that start in it.
fn read_piece(run: Run, buckets: Buckets, source: Source, start: Size, sizes: Sizes) -> Scanned {
  end = start + sizes.piece
  var buffer = List<u8>(), points = List<Point>(), listing = Listing {}
  var triangles = List<Labeled>(), progress = Progress {}
  if run is :tetrahedra(_) { listing.reserve(min(sizes.piece, tetrahedra.max_part_size)) }
  first = source.find_line(start, end, edit buffer)
  var has_ended = first == end and source.read(start, 1, edit buffer) == 0
  while first + progress.bytes < end and not has_ended {
    size = source.read_lines(first + progress.bytes, end, sizes.window, edit buffer)
    more = run.scan(buffer[..size], edit points, edit listing, edit triangles)
    progress.add(more)
    has_ended = size == 0 or more.bytes < size
  }

  Scanned {
    piece: Piece { points, parts: tetrahedra.parts_of(listing, buckets), triangles, progress },
    has_ended,
  }
}
