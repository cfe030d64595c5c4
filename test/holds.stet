// Lets 256 holds run out together on the built relay, where choosing their tests takes seconds. A
// simulation can't show this, since work takes no time there.
import net
import tasks
import server/listener { Connection }
import ./built_relay { feature_list, sign_in, with_relay }

const hold_count = 256
const timeout = 5s

// With this many to each, no maker has both sources and sinks.
const devices_per_maker = 64

// A line may be read this long after it was sent, which makes its test look shorter than it was.
const reading_delay = 250ms

fn main() {
  with_relay(["--test-timeout", "{timeout}"], port => run_out_holds(port))
}

// The socket is kept so that it stays open. The times are those of its last test.
type Client {
  socket: net.Conn,
  connection: Connection,
  started: Duration = 0s,
  lasted: Duration = 0s,
}

fn dial_in(port: net.Port, device: Int, role: Str, firmware: Str = "1") -> Client {
  socket = net.connect("127.0.0.1", port)
  connection = sign_in(socket, device / devices_per_maker, patience: 120s)
  var client = Client { socket, connection }
  client.ask("DEVICE d{device} {firmware} {role} {feature_list(64)}")
  client
}

// Reads a line that has to begin with this word, and returns the rest of it.
fn Client.next(edit self, word: Str) -> Text {
  line = @connection.read_line(1_000).utf8_lossy()
  line.strip_prefix(word)?.trim() else panic("a device got {line}, and not {word}")
}

fn Client.ask(edit self, request: Str) {
  @connection.send("{request}\n")
  _ = @next("OK")
}

fn fail_a_test(edit source: Client, edit sink: Client) {
  source.ask("READY")
  sink.ask("READY")
  started = source.next("TEST")
  _ = sink.next("TEST")
  verdict = "VERDICT {started.cut(' ').0} fail"
  source.ask(verdict)
  sink.ask(verdict)
  _ = source.next("END")
  _ = sink.next("END")
}

fn run_out_holds(port: net.Port) {
  var box = dial_in(port, 2 * hold_count, "source"), clients = List<Client>()
  for device in 0..hold_count {
    var sink = dial_in(port, device, "sink")
    fail_a_test(edit box, edit sink)
    clients.push(sink)
  }

  var idle_box = dial_in(port, 2 * hold_count, "source", firmware: "2")
  for device in hold_count..2 * hold_count {
    var source = dial_in(port, device, "source")
    source.ask("READY")
    clients.push(source)
  }

  asked = Clock.monotonic()
  tasks.each(edit clients, (device, client) => {
    if device < hold_count { client.ask("READY retest") }
    _ = client.next("TEST")
    client.started = Clock.monotonic() - asked
    if not client.next("END").ends_with(" void") { panic("a test with no verdicts counted") }
    client.lasted = Clock.monotonic() - asked - client.started
  })

  first = clients.map(client => client.started).min() else panic("there are devices")
  if not (timeout <= first <= timeout + 2s) { panic("the first test came after {first}") }
  for client in clients {
    if client.lasted < timeout - reading_delay { panic("a test was void after {client.lasted}") }
  }

  idle_box.ask("READY")  // It has stayed connected.
}
