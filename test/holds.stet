// Lets 256 holds run out together on the built relay, where choosing their tests takes seconds. A
// simulation can't show this, since work takes no time there.
import exec
import net
import settings
import tasks
import server/listener { Connection }

const hold_count = 256
const timeout = 5s

const devices_per_maker = 64

const sink_makers: Literal =
  "maker0:token-of-maker-0,maker1:token-of-maker-1,maker2:token-of-maker-2,maker3:token-of-maker-3"

const source_makers: Literal =
  "maker4:token-of-maker-4,maker5:token-of-maker-5,maker6:token-of-maker-6,maker7:token-of-maker-7"

const box_maker: Literal = "maker8:token-of-maker-8"

// A line may be read this long after it was sent, which makes its test look shorter than it was.
const reading_delay = 250ms

fn main() {
  program = Env.get("PROGRAM") else panic("PROGRAM isn't set")
  port = settings.port("PORT") else panic("PORT isn't set")
  arguments = [
    "--listen",
    "127.0.0.1:{port}",
    "--features",
    all_features(),
    "--test-timeout",
    "{timeout}",
  ]
  start = exec.Start {
    output: :pipe,
    error: :inherit,
    settings: [exec.EnvVar { name: "MAKERS", value: "{sink_makers},{source_makers},{box_maker}" }],
  }

  :started(relay) =
    exec.start(exec.any_program(program, arguments), start) else panic("the relay didn't start")
  if Exec.stream(relay, :output)?.next() is none { panic("the relay didn't start") }

  run_out_holds(port)
  if exec.stop(relay, :term, 10s) is not :exited(0) { panic("the relay didn't stop cleanly") }
}

fn all_features() -> Text { List.filled_by(64, i => "f{i}").join(",") }

// The socket is kept so that it stays open. The times are those of its last test.
type Client {
  socket: net.Conn,
  connection: Connection,
  started: Duration = 0s,
  lasted: Duration = 0s,
}

fn dial_in(port: net.Port, device: Int, role: Str, firmware: Str = "1") -> Client {
  socket = net.connect("127.0.0.1", port)
  var connection = listener.wrap_outgoing(socket.id(), 120s)
  connection.send("LOGIN token-of-maker-{device / devices_per_maker}\n")
  connection.send("DEVICE d{device} {firmware} {role} {all_features()}\n")
  var client = Client { socket, connection }
  for _ in 0..2 { _ = client.next("OK") }
  client
}

// Reads a line that has to begin with this word, and returns the rest of it.
fn Client.next(edit self, word: Str) -> Text {
  line = @connection.read_line(1_000).utf8_lossy()
  line.strip_prefix(word)?.trim() else panic("a device got {line}, and not {word}")
}

fn Client.ask(edit self, request: Str) {
  @connection.send("{request}\n")
  _ = @next("OK")
}

fn fail_a_test(edit source: Client, edit sink: Client) {
  source.ask("READY")
  sink.ask("READY")
  started = source.next("TEST")
  _ = sink.next("TEST")
  verdict = "VERDICT {started.cut(' ').0} fail"
  source.ask(verdict)
  sink.ask(verdict)
  _ = source.next("END")
  _ = sink.next("END")
}

fn run_out_holds(port: net.Port) {
  var box = dial_in(port, 2 * hold_count, "source"), clients = List<Client>()
  for device in 0..hold_count {
    var sink = dial_in(port, device, "sink")
    fail_a_test(edit box, edit sink)
    clients.push(sink)
  }

  var idle_box = dial_in(port, 2 * hold_count, "source", firmware: "2")
  for device in hold_count..2 * hold_count {
    var source = dial_in(port, device, "source")
    source.ask("READY")
    clients.push(source)
  }

  asked = Clock.monotonic()
  tasks.each(edit clients, (device, client) => {
    if device < hold_count { client.ask("READY retest") }
    _ = client.next("TEST")
    client.started = Clock.monotonic() - asked
    if not client.next("END").ends_with(" void") { panic("a test with no verdicts counted") }
    client.lasted = Clock.monotonic() - asked - client.started
  })

  first = clients.map(client => client.started).min() else panic("there are devices")
  if not (timeout <= first <= timeout + 2s) { panic("the first test came after {first}") }
  for client in clients {
    if client.lasted < timeout - reading_delay { panic("a test was void after {client.lasted}") }
  }

  idle_box.ask("READY")  // It has stayed connected.
}
