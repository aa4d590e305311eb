import clock { FakeRandom }
import system { FakeDisk }

with Fs, Disk, FileInfo, FileControl = FakeDisk.new(), Random = FakeRandom.new()

test "any offset can be read again, and the end comes only after the upload's" {
  var spool = Spool.new(".")
  expect spool.piece_at(0) is :not_yet

  spool.add(:bytes("ab".bytes))
  spool.add(:bytes("cd".bytes))
  expect spool.piece_at(4) is :not_yet
  expect spool.piece_at(1) == :bytes("bcd".bytes)

  spool.add(:end)
  expect spool.piece_at(4) is :end
  expect spool.piece_at(0) == :bytes("abcd".bytes)
}

test "a checker that's far behind catches up a chunk at a time" {
  var spool = Spool.new(".")
  spool.add(:bytes(List.filled(chunk_bytes + 1, u8(7))))
  expect spool.piece_at(0) is :bytes(first) and first.size == chunk_bytes
  expect spool.piece_at(chunk_bytes) == :bytes([7])
}

test "a failed read isn't the end of the upload" {
  var spool = Spool.new(".")
  expect spool.add(:failure(io.error("upload", :other))) fails :unreadable(_)
  expect spool.piece_at(0) is :not_yet
}
