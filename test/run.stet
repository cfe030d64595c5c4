// Runs whole events against the built relay, for what a simulation can't show: real sockets, many
// devices at once, and the largest line and feature list.
import net
import tasks
import server/listener { Connection }
import ./built_relay { feature_list, sign_in, with_relay }

const maker_count = 4

const max_line_size = 64 << 10

fn main() { with_relay(port => run_events(port)) }

// Each event gives the same devices new firmware, which has to clear the last one's findings.
fn run_events(port: net.Port) {
  run_event(port, Event { firmware: "crowd", devices: 64, features: 6, broken: "f3", payload: 40 })
  run_event(port, Event { firmware: "mended", devices: 64, features: 6, broken: none, payload: 40 })
  run_event(port, Event { firmware: "rich", devices: 4, features: 64, broken: "f63", payload: 40 })
  run_event(port, Event {
    firmware: "loud",
    devices: 8,
    features: 2,
    broken: "f1",
    payload: max_line_size - 16,
  })
}

// Every device has the first `features` features. Only device 0 has a fault, in `broken` as a sink.
// With none, the last event's fault has been mended, and the devices ask to be held for retests.
data Event { firmware: Text, devices: Size, features: Size, broken: Text?, payload: Size }

fn read_reply(edit connection: Connection) -> Text {
  connection.read_line(max_line_size).utf8_lossy()
}

fn run_event(port: net.Port, event: Event) {
  tasks.cancel_when(
    () => wait_for_report(port, event),
    () => {
      _ = tasks.map_index(event.devices, device => {
        play(port, event, device) catch e {
          if not tasks.is_canceled() { panic("a device lost its connection: {e}") }
        }
      })
    },
  )
}

// In each test, a device sends one message, and gives its verdict once it has its partner's.
fn play(port: net.Port, event: Event, device: Int) {
  socket = net.connect("127.0.0.1", port)
  var connection = sign_in(socket, device % maker_count, patience: 60s), verdict = ""
  features = feature_list(event.features)
  ready = if event.broken is none { "READY retest\n" } else { "READY\n" }
  connection.send("DEVICE d{device} {event.firmware} source,sink {features}\n{ready}")
  payload = "x".repeat(event.payload)
  loop {
    match read_reply(edit connection).words().list() {
      ["TEST", number, role, enabled] => {
        has_fault = device == 0
          and role == "sink"
          and event.broken is some(broken)
          and enabled.split(',').has(broken)
        verdict = if has_fault { "fail" } else { "pass" }
        connection.send("SEND {number} {payload}\n")
      }
      ["DATA", number, received] if received == payload =>
        connection.send("VERDICT {number} {verdict}\n")
      ["END", _, "passed" | "failed"] => connection.send(ready)
      ["OK"] => {}
      else => panic("a device got a line that it didn't expect")
    }
  }
}

fn wait_for_report(port: net.Port, event: Event) {
  socket = net.connect("127.0.0.1", port)
  var connection = sign_in(socket, 0, patience: 60s)
  for _ in 0..1_200 {
    if tasks.sleep(100ms) is not :woke { break }
    connection.send("REPORT\n")
    count = read_reply(edit connection).trim_prefix("OK ").to_int() else panic("no report")
    var lines = List<Text>()
    for _ in 0..count { lines.push(read_reply(edit connection)) }

    is_done = if event.broken is some(broken) {
      shows_fault(lines, event, broken)
    } else {
      shows_fix(lines)
    }

    if is_done { return }
  }

  panic("the fault or its fix wasn't found")
}

// The faulty device has met every other maker's and tried every pair as a source, and its fault is
// the only finding.
fn shows_fault(lines: [Text], event: Event, broken: Str) -> Bool {
  partners = event.devices - event.devices.ceil_div(maker_count)
  pairs = event.features * (event.features - 1) / 2
  lines.filter(line => line.starts_with("FINDING")) is [finding]
    and finding.starts_with("FINDING isolated d0/sink/{broken} ")
    and lines.count(line => line.starts_with("PAIRING") and line.contains(" d0/")) == 2 * partners
    and lines.any(line => line.starts_with("COVERAGE d0/source") and line.ends_with("={pairs}"))
}

fn shows_fix(lines: [Text]) -> Bool {
  retests = lines.filter(line => line.starts_with("RETEST"))
  not retests.is_empty()
    and retests.all(line => line.contains(" d0/sink ") and line.contains(" passed test="))
    and retests.all(line => line.ends_with(" was=crowd"))  // That was the last event's firmware.
    and not lines.any(line => line.starts_with("FINDING"))
}
