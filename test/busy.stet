// Fills the built server with connections, and checks what the next client is told.
import net
import tasks
import ./server { Client, connect, with_server }

// The server is given this many file descriptors, so it has room for fewer connections.
const max_files = 64

fn fill_up(port: net.Port) {
  var clients = List<Client>()
  loop {
    var client = connect(port)
    reply = client.ask("FEED r{clients.size} 18 40 10")
    if reply == "ERR busy" { break }
    if reply != "OK ahead={clients.size}" { panic("the reply to a FEED was {reply}") }
    clients.push(client)
    if clients.size >= max_files { panic("the server never said that it was busy") }
  }

  // Those who were there first are still served, and the refused rack wasn't taken.
  refused = "r{clients.size}"
  if clients.is_empty() { panic("the server had no room at all") }
  for edit client in clients {
    if client.ask("RACK {refused}") != "ERR unknown_rack" { panic("a refused rack was taken") }
  }

  // Trying again works once there's room.
  clients.clear()
  for _ in 0..100 {
    var client = connect(port)
    if client.ask("FEED {refused} 18 40 10").starts_with("OK ") { return }
    _ = tasks.sleep(100ms)
  }

  panic("the server stayed busy")
}

fn main() { with_server([], max_files, port => fill_up(port)) }
