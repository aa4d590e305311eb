// What one checker has been sent of the upload. Only this module writes to a checker's input.
import ./conditions { CheckerId }
import ./processes { Processes }
import ./uploads { Spool }

// Where a checker's input stands.
pub type Input =
  | caught_up  // It has been sent all that has arrived.
  | full       // It has to read some before it can be sent more.
  | closed     // It has had the whole upload, or wants no more, or was stopped.

pub type Feed {
  pub readonly id: CheckerId,
  pub input: Input = :closed,
  pub readonly sent: Size = 0,
  pub readonly queued: ProofOnly<List<u8>> = proof_only([]),  // All that its input has taken.
}
  claim @sent == @queued.size
  claim every method { @id == old @id }

pub fn Feed.new(id: CheckerId) -> Feed {
  claim result.id == id and result.queued.is_empty()

  Feed { id }
}

// Sends the checker as much of the upload as it has room for.
pub fn Feed.top_up(edit self, spool: Spool, edit processes: Processes) {
  proved require @sent <= spool.size

  // It carries on from where it left off, so each byte is sent once and in order.
  claim old @sent <= @sent <= spool.size
  claim every upload: List<u8> {
    if spool.reads_as(upload) and (old @queued).is_prefix_of(upload) {
      @queued.is_prefix_of(upload)
    }
  }

  // It holds nothing back, unless the checker takes no more.
  claim if fails { Spool.piece_at failed _ }
  claim if succeeds and @input is :caught_up { @sent == spool.size and not spool.is_complete }
  claim if old @input is :caught_up and @input is :full { Processes.send returned :full }
  claim if old @input is :caught_up and @input is :closed {
    Processes.close called or Processes.send returned :closed
  }

  // It ends no input but its own, and that only after the whole upload.
  claim every Processes.close(_, key) returned _ {
    key == @id and spool.is_complete and @sent == spool.size
  }

  while @input is :caught_up {
    match spool.piece_at(@sent) {
      :bytes(bytes) => @offer(bytes, edit processes)
      :not_yet => return
      :end => {
        processes.close(@id)
        @input = :closed
      }
    }
  }
}

// These claims tie `queued` to what's really sent.
fn Feed.offer(edit self, piece: [u8], edit processes: Processes) {
  claim Processes.send.calls.size == 1
  claim before Processes.send(_, key, bytes) { key == old @id and bytes == piece }
  claim @queued == if Processes.send returned :queued { old @queued + piece } else { old @queued }
  claim if Processes.send returned :queued { @input == old @input }
  claim if Processes.send returned :full { @input is :full }
  claim if Processes.send returned :closed { @input is :closed }

  match processes.send(@id, piece) {
    :queued => {
      @sent += piece.size
      @queued = proof_only(@queued + piece)
    }
    :full => @input = :full
    :closed => @input = :closed
  }
}
