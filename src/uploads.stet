// The upload as it arrives. It's kept in a file, so that each checker can read the same bytes at
// its own pace, and a slow one neither holds up the others nor fills memory.
import file_changes
import io
import system { FileId }

pub const chunk_bytes = 64 << 10

// Calls `review` with a reader of the file at `path`, or else of standard input. If that's a
// regular file, and it changes meanwhile, this fails, since the checkers haven't seen what it now
// holds.
pub fn with_source<T: Owned, E>(
  path: Path?,
  review: fn(take io.Reader) -> T fails E | UploadError,
) -> T {
  {
    opened = if path is some(named) { io.open(named) } else { io.open_stdin() }
    file = opened else return review(io.stdin())
    if file.stat().kind is :file {
      file.fail_if_changed(() => review(file.reader()))
    } else {
      review(file.reader())
    }
  } catch io.Error(e) {
    fail UploadError.unreadable(e)
  }
}

// What one read of the upload's source gave.
pub type Arrival = bytes(List<u8>) | end | failure(io.Error)

pub fn read_next(edit source: io.Reader) -> Arrival {
  claim io.Reader.next.calls.size == 1
  claim (result is :end) == (io.Reader.next returned none)
  claim every io.Reader.next(_) returned chunk {
    if chunk is some(bytes) { result == :bytes(bytes) }
  }

  chunk = source.next() catch e { return :failure(e) }
  if chunk is some(bytes) { :bytes(bytes) } else { :end }
}

// What a checker gets next.
pub type Piece = bytes(List<u8>) | not_yet | end

pub type UploadError =
  | unreadable(io.Error)
  | not_stored(io.Error)
  | not_delivered(checker: Text)
  | too_short(received: Size, expected: Size)
  | too_long(expected: Size)

UploadError is Shown {
  fn text(self) -> LogLine {
    match self {
      :unreadable(e) => "can't read the upload: {e}"
      :not_stored(e) => "can't keep a temporary copy of the upload: {e}"
      :not_delivered(checker) =>
        system.unquoted_line("can't deliver the upload to {checker}: a write to its input failed")
      :too_short(received, expected) => "the upload ended after {received} of {expected} bytes"
      :too_long(expected) => "the upload has more than the {expected} bytes that were expected"
    }
  }
}

// A pipe whose writer died looks finished, so only `expected_size` can tell that it was cut short.
pub type Spool {
  file: io.File,
  expected_size: Size?,
  pub readonly size: Size = 0,
  pub readonly is_complete: Bool = false,
  pub readonly arrived: ProofOnly<List<u8>> = proof_only([]),
}
  claim @size == @arrived.size
  // What has arrived is never changed, and nothing is added after the end.
  claim every method {
    (old @arrived).is_prefix_of(@arrived) and (not old @is_complete or @arrived == old @arrived)
  }
  claim if @is_complete and @expected_size is some(expected) { @size == expected }

// What's assumed of the disk: each read of the file gave what `add` had written there. `upload` is
// what has arrived, with any more that's still to come.
pub spec fn Spool.reads_as(self, upload: [u8]) -> Bool {
  @arrived.is_prefix_of(upload) and io.holds(@file.name, upload)
}

// The file has no name, so no checker comes across it, and it's gone however the program ends.
pub fn Spool.new(folder: Path, expected_size: Size? = none) -> Spool {
  claim if succeeds { result.arrived.is_empty() and not result.is_complete }

  file = file_changes.create_unnamed(folder) catch e { fail UploadError.not_stored(e) }
  Spool { file, expected_size }
}

pub fn Spool.add(edit self, arrival: Arrival) {
  require not @is_complete

  claim @file.name == old @file.name
  claim @is_complete == (succeeds and arrival is :end)
  claim @arrived
    == if succeeds and arrival is :bytes(bytes) { old @arrived + bytes } else { old @arrived }

  // The bytes are written just after the earlier ones, and only count once that has worked.
  claim before io.File.write_at(file, at, written) {
    file.name == old @file.name
      and at == old @size
      and arrival is :bytes(bytes)
      and written == bytes
  }

  claim if succeeds and arrival is :bytes(_) { io.File.write_at returned _ }
  claim never uses files except [io.File.write_at]

  match arrival {
    :bytes(bytes) => {
      if @expected_size is some(expected) and bytes.size > expected - @size {
        fail UploadError.too_long(expected)
      }

      @file.write_at(@size, bytes) catch e { fail UploadError.not_stored(e) }
      @size += bytes.size
      @arrived = proof_only(@arrived + bytes)
    }
    :end => {
      if @expected_size is some(expected) and @size != expected {
        fail UploadError.too_short(@size, expected)
      }

      @is_complete = true
    }
    :failure(e) => fail UploadError.unreadable(e)
  }
}

// An upload that has ended, which other tasks can read for as long as its Spool is kept.
pub type Whole { pub readonly file: FileId, pub readonly size: Size }

pub fn Spool.whole(self) -> Whole {
  proved require @is_complete

  claim result.size == @arrived.size

  Whole { file: @file.handle.id(), size: @size }
}

pub fn Spool.piece_at(self, offset: Size) -> Piece {
  require offset <= @size

  claim if succeeds { (result is :end) == (@is_complete and offset == @size) }
  claim if succeeds { (result is :bytes(_)) == (offset < @size) }
  claim if succeeds and result is :bytes(bytes) { 0 < bytes.size <= @size - offset }

  claim if fails {
    io.File.read_exact failed _ or io.File.read_exact returned none
  }

  // A piece is what arrived at that offset.
  claim every upload: List<u8> {
    if succeeds and result is :bytes(bytes) and @reads_as(upload) {
      bytes == @arrived[offset..offset + bytes.size]
    }
  }

  claim never uses files except [files.read]

  if offset == @size {
    return if @is_complete { :end } else { :not_yet }
  }

  bytes = @file.read_exact(offset, min(@size - offset, chunk_bytes)) catch e {
    fail UploadError.not_stored(e)
  }

  :bytes(bytes else fail UploadError.not_stored(@file.error(:changed)))
}
