import clock { FakeRandom }
import system { FakeDisk }
import ./uploads { Spool }

with Fs, Disk, FileInfo, FileControl = FakeDisk.new(), Random = FakeRandom.new()

fn spool_of(bytes: [u8]) -> Spool {
  var spool = Spool.new(".")
  spool.add(:bytes(bytes))
  spool.add(:end)
  spool
}

// Places the orders one straight after another, and returns the first delivery.
fn delivery_after(ids: [CheckerId?], spool: Spool) -> Delivery? {
  with_queues(
    (orders, deliveries) => tasks.cancel_when(
      () => {
        for wanted in ids {
          replace_order(orders, wanted.map(id => Order { id, upload: spool.whole() }))
        }

        if tasks.limit_waits(1m, () => queue.pop(deliveries)) is :ok(first) { first } else { none }
      },
      () => serve(".", Set(), orders, deliveries),
    )
  )
}

test "a file has the whole upload, whether that's empty or takes several pieces" {
  bytes = List.filled_by(each(0, 1, piece_bytes, piece_bytes + 1), at => u8(at % 251))
  expect delivery_after([7], spool_of(bytes)) is some(Delivery { id: 7, outcome: :stored(path) })
    and path.starts_with("/")
    and path.ends_with("/file-7/upload")
  expect io.read("file-7/upload") == bytes
}

test "a file that doesn't fit isn't delivered as stored" {
  spool = spool_of("abcd")
  Fs.free_bytes = 3
  expect delivery_after([0], spool)?.outcome is some(:failure(io.Error { reason: :full, .. }))
}

test "an order can be replaced or withdrawn" {
  spool = spool_of("abcd")
  expect delivery_after([0, none], spool) is none
  expect delivery_after([1, 2], spool)?.id == 2
  expect io.list_names(".") == ["file-2"]
}

test "a repeat replaces all that a try left in its folder, and needs no more room" {
  spool = spool_of("abcd")
  order = Order { id: 0, upload: spool.whole() }
  first = store(order, ".")
  match each("nothing", "overwrite", "rename", "remove", "replace the folder") {
    "overwrite" => io.save("file-0/upload", "dcba")
    "rename" => io.rename("file-0/upload", "file-0/app.zip")
    "remove" => io.remove_tree("file-0")
    "replace the folder" => {
      io.rename("file-0/upload", "moved")
      io.remove("file-0")
      io.rename("moved", "file-0")
    }
    else => {}
  }

  Fs.free_bytes = if io.exists("file-0") { 0 } else { 4 }
  expect first is :stored(_) and store(Order { ..order, is_repeat: true }, ".") == first
  expect io.list_names("file-0") == ["upload"] and io.read_text("file-0/upload") == "abcd"
}
