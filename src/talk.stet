// Handles one connection: it reads each line, carries out its command, and sends the reply.
// The wording of every reply is in replies.stet.
import cores
import net
import shared_state
import tasks
import server/listener
import ./estimate
import ./protocol { Command }
import ./replies
import ./state { Shared }

const max_line_size = 256

pub const options: listener.Options = listener.Options {
  files_per_connection: 0,
  memory_per_connection: 1 << 20,  // An estimate copies the pile.
  shutdown_timeout: 4s,
  limits: tasks.Limits { cpu: :per_slice(10s), memory: 16 << 20 },
}

pub fn handle_connection(edit connection: listener.Connection) {
  loop {
    connection.mark_idle()  // A shutdown doesn't wait for a connection that is between requests.
    line = connection.read_line(max_line_size)

    // A bad line closes the connection, since the client may be speaking some other protocol.
    command = protocol.parse(line) else return connection.send("{replies.error(:bad_command)}\n")

    // `send` holds replies back while more lines are waiting, and an estimate can take a while.
    if command is :estimate(_) { connection.flush() }
    connection.send("{run_command(command)}\n")
  }
}

fn run_command(command: Command) -> Text {
  match command {
    :feed(load) => {
      racks_ahead = shared_state.change(Shared, (state, _) => state.feed(load)) catch refusal {
        return replies.feed_refused(refusal)
      }

      replies.feed_taken(racks_ahead)
    }
    :rack(name) => {
      place = shared_state.read(Shared, state => state.locate(name))
        else return replies.error(:unknown_rack)
      replies.whereabouts(place)
    }
    :batch(batch) => {
      progress = shared_state.read(Shared, state => state.progress(batch))
        else return replies.error(:unknown_batch)
      replies.batch_counts(progress)
    }
    :rewashes(batch) => {
      progress = shared_state.read(Shared, state => state.progress(batch))
        else return replies.error(:unknown_batch)
      replies.rewash_list(progress.finished.latest_rewashes)
    }
    :rush(batch) => {
      moved = shared_state.change(Shared, (state, _) => state.rush(batch))
        else return replies.error(:unknown_batch)
      replies.rush_count(moved)
    }
    :next(batch) => {
      counts = shared_state.change(Shared, (state, _) => state.put_next(batch))
        else return replies.error(:unknown_batch)
      replies.next_counts(counts)
    }
    :tanks => shared_state.read(Shared, state => replies.tank_list(state.machine.tanks))
    :status => shared_state.read(Shared, state => replies.status(state.machine))
    :estimate(batch) => {
      machine = shared_state.read(Shared, state => state.machine_for(batch))
        else return replies.error(:unknown_batch)

      // A long pile takes a while to simulate, so that's done on another thread.
      forecast = cores.compute(() => estimate.of(machine, batch)) else return replies.error(:busy)
      replies.forecast(forecast)
    }
    :event(event) => {
      shared_state.change(Shared, (state, _) => state.handle(event))
      replies.event_handled
    }
  }
}

pub fn send_goodbye(socket: net.Conn, reason: listener.EndReason) {
  match reason {
    :full => _ = Net.write(socket, "{replies.error(:busy)}\n")
    :too_long => _ = Net.write(socket, "{replies.error(:bad_command)}\n")
    :draining | :idle | :stopped(_) | :closed | :aborted => {}
  }
}
