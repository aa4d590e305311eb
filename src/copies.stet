// The files that checkers are given. Each is a copy of the upload in a folder of its own, so what a
// checker does to it, or beside it, reaches nobody else.
import cores
import io
import queue
import system { OpenFile }
import tasks
import ./conditions { CheckerId }
import ./leftovers
import ./scratch
import ./uploads { Whole }

// Asks for a checker's file. A repeat replaces the one that its last try may have spoiled.
pub data Order { id: CheckerId, upload: Whole, is_repeat: Bool = false }

pub data Delivery { id: CheckerId, outcome: Outcome }
pub type Outcome = stored(path: Text) | failure(io.Error)

pub type Orders = concurrent fn(take queue.Request<Order?>) -> queue.Response<Order?>
pub type Deliveries = concurrent fn(take queue.Request<Delivery>) -> queue.Response<Delivery>

pub fn with_queues<T: Owned, E>(f: fn(Orders, Deliveries) -> T fails E) -> T {
  queue.Queue<Order?>.new(1).with_handle(
    orders => queue.Queue<Delivery>.new(1).with_handle(deliveries => f(orders, deliveries))
  )
}

// Says which file is wanted now, if any. An earlier order is given up, unless it's finished.
pub fn replace_order(orders: Orders, order: Order?) {
  _ = queue.drain(orders)
  if not queue.try_put(orders, order) { panic("an empty queue has room") }
}

// Fills orders, inside the folder `top`, until it's canceled.
pub fn serve(top: Path, inherited: Set<Int>, orders: Orders, deliveries: Deliveries) {
  while queue.pop(orders) is :ok(wanted) {
    order = wanted else continue

    // If the last try killed its parent, what it started could still write to the same path.
    if order.is_repeat { leftovers.sweep(inherited) }

    // Another thread waits for the disk, so however slow that is, the review goes on.
    outcome = tasks.cancel_when(
      () => cores.without_blocking(() => store(order, top)),
      () => { _ = queue.wait_for_item(orders) },
    ) catch cores.Interrupted(_) {
      continue
    }

    _ = queue.put(deliveries, Delivery { id: order.id, outcome })
  }
}

fn store(order: Order, top: Path) -> Outcome {
  claim if result is :stored(_) { fill returned _ and io.File.close returned _ }

  name = "file-{order.id}"
  folder: Path = "{top}/{name}"
  {
    // The old file goes first, even if it was renamed, so that the two never take room together.
    if order.is_repeat { scratch.remove_folder(top, name) }

    io.make_folders(folder, durable: false)
    file = io.create_new("{folder}/upload", replacing: none)
    fill(file, order.upload)
    file.close()
    :stored(io.real_path("{folder}/upload"))
  } catch e {
    :failure(e)
  }
}

// Large enough that handing each call to another thread costs little.
const piece_bytes = 1 << 20

pub fn fill(file: io.File, upload: Whole) {
  // Each piece goes where it was read from, with no gap before it, until all have been written.
  claim before io.File.write_at(_, offset, bytes) {
    offset == io.File.write_at.calls.size * piece_bytes
      and bytes.size == min(upload.size - offset, piece_bytes)
      and last OpenFile.read_exact(_, from, _) returned found
      and from == offset
      and found == bytes
  }

  claim if succeeds { io.File.write_at.calls.size * piece_bytes >= upload.size }
  claim if io.File.write_at failed _ { fails }

  var at = 0
  while at < upload.size {
    found = OpenFile.read_exact(upload.file, at, min(upload.size - at, piece_bytes)) catch reason {
      fail file.error(reason)
    }

    file.write_at(at, found else fail file.error(:changed))
    at += piece_bytes
  }
}
