// Plays generated steps against the running relay, for main.tests. It checks each outcome as it
// goes, and keeps all that each maker is told.
import server/scenarios { close, power_loss, start, write_bytes }
import ./devices
import ./model { PlainEvent, PlainTest }
import ./plain_report { feature_names }

type Maker = Int where 0 <= it < 3

pub table Gadget | maker: Maker | abilities: Str {
  box            | 0            | "source hdr,arc"
  screen         | 0            | "sink hdr,arc,cec"
  tv             | 1            | "sink arc,cec"
  player         | 1            | "source hdr,arc"
  hub            | 2            | "source,sink hdr,arc"
}

pub type Step =
  | round(first: Gadget, objector: Gadget?)  // Everyone gives a verdict, and is then ready again.
  | ready(Gadget)
  | ready_for_retest(Gadget)
  | retest(Maker, nth_latest: u8)
  | speak(Gadget, says_pass: Bool)
  | send(Gadget)
  | redial(Gadget, hangs_up_first: Bool, has_new_firmware: Bool)
  | misdeclare(Gadget)
  | report(Maker)
  | lose_power

pub type Steps = List<Step> where it.size <= 16

// Each device goes back and forth between its maker's two versions of firmware.
pub data Naming { makers: [Text; 3], devices: [Text; 5], firmware: [[Text; 2]; 3] }

data Client { connection: Text = "", version: Size = 0, current: Int? = none }
data Running { plain: PlainTest, verdicts: Map<Gadget, Bool> = Map() }

type Event {
  naming: Naming,
  clients: List<Client> = List.filled(5, Client {}),
  running: Map<Int, Running> = Map(),
  counted: PlainEvent = PlainEvent {},
  told: List<List<Text>> = [[], [], []],
  connections: Size = 0,
}

// Starts the relay on a new folder, plays the steps, and returns the lines that each maker was
// sent.
pub fn play(folder: Str, naming: Naming, steps: [Step]) -> List<List<Text>> {
  tokens = List.filled_by(3, maker => "{naming.makers[maker]}:token-of-maker-no-{maker}")
  start(["DATA={folder}", "MAKERS={tokens.join(",")}"])
  var event = Event { naming }
  for gadget in Gadget.all { event.dial_in(gadget) }

  opening: List<Step> = [:round(:box, none), :round(:hub, :tv), :round(:player, none)]
  ending: List<Step> = [:lose_power, :report(0), :report(1), :report(2)]
  for step in opening + steps + ending { event.take_step(step) }
  for client in event.clients { close(client.connection) }
  event.told
}

fn Event.take_step(edit self, step: Step) {
  match step {
    :round(first, objector) => {
      order = Gadget.all[Int(first)..] + Gadget.all[..Int(first)]
      for gadget in order { @speak(gadget, says_pass: objector != gadget) }
      for gadget in order { @say(gadget, "READY\n") }
    }
    :ready(gadget) => @say(gadget, "READY\n")
    :ready_for_retest(gadget) => @say(gadget, "READY retest\n")
    :retest(maker, nth_latest) => @retest(maker, nth_latest)
    :speak(gadget, says_pass) => @speak(gadget, says_pass)
    :send(gadget) => @say(gadget, "SEND {@clients[Int(gadget)].current else 1} ping\n")
    :redial(gadget, hangs_up_first, has_new_firmware) => {
      earlier = copy @clients[Int(gadget)]
      if hangs_up_first { close(earlier.connection) }
      if has_new_firmware {
        @clients[Int(gadget)].version = 1 - earlier.version
        @counted.install_firmware(Int(gadget), devices.Role.all, 0b111)
      }

      @dial_in(gadget)
      if not hangs_up_first {
        expect @exchange(gadget.maker, earlier.connection, "").last() == "BYE replaced"
      }

      for other in Gadget.all { @say(other, "") }
      expect earlier.current is none or @clients.all(client => client.current != earlier.current)
    }
    :misdeclare(gadget) => {
      expect @ask(gadget.maker, @device_line(gadget, "sink -")) == ["ERR same_firmware"]
    }
    :report(maker) => @check_report(maker)
    :lose_power => {
      power_loss()
      start([])
      @running.clear()
      for client in @clients { close(client.connection) }
      for gadget in Gadget.all { @dial_in(gadget) }
    }
  }

  for gadget in Gadget.all { @say(gadget, "") }
}

fn Event.exchange(edit self, maker: Maker, connection: Str, request: Str) -> List<Text> {
  lines = write_bytes(connection, request, 200ms).bytes().utf8_lossy().lines().map(line => "{line}")
  @told[maker].extend(lines)
  lines
}

// Returns the name of a new connection.
fn Event.sign_in(edit self, maker: Maker) -> Text {
  @connections += 1
  connection = "connection {@connections}"
  expect @exchange(maker, connection, "LOGIN token-of-maker-no-{maker}\n")
    == ["OK {@naming.makers[maker]}"]
  connection
}

fn Event.ask(edit self, maker: Maker, request: Str) -> List<Text> {
  connection = @sign_in(maker)
  reply = @exchange(maker, connection, request)
  close(connection)
  reply
}

fn Event.firmware(self, gadget: Gadget) -> Text {
  @naming.firmware[gadget.maker][@clients[Int(gadget)].version]
}

fn Event.device_line(self, gadget: Gadget, abilities: Str) -> Text {
  "DEVICE {@naming.devices[Int(gadget)]} {@firmware(gadget)} {abilities}\n"
}

fn Event.dial_in(edit self, gadget: Gadget) {
  connection = @sign_in(gadget.maker)
  expect @exchange(gadget.maker, connection, @device_line(gadget, gadget.abilities)) == ["OK"]
  @clients[Int(gadget)] = Client { connection, version: @clients[Int(gadget)].version }
}

fn Event.speak(edit self, gadget: Gadget, says_pass: Bool) {
  number = @clients[Int(gadget)].current else return
  edit running = @running[number]
  if not running.verdicts.has(gadget) {
    running.verdicts[gadget] = says_pass
    running.plain.has_passed = running.verdicts.values() == [true, true]
    if running.verdicts.size == 2 { @counted.record(running.plain) }
  }

  @say(gadget, "VERDICT {number} {if says_pass { "pass" } else { "fail" }}\n")
}

// Sends a request for a device, if it isn't empty, and follows the notices that arrive.
fn Event.say(edit self, gadget: Gadget, request: Str) {
  device = Int(gadget)
  for line in @exchange(gadget.maker, @clients[device].connection, request) {
    match line.words().list() {
      ["TEST", word, role, enabled] => {
        number = word.to_int() else panic("a test has a number")
        bits = feature_bits(enabled)
        blank = PlainTest { number, source: device, sink: device, bits, has_passed: false }
        edit running = @running.get_or_insert(number, Running { plain: blank })
        if role == "source" { running.plain.source = device } else { running.plain.sink = device }
        @clients[device].current = number
        @counted.firmware_in[(number, device)] = @firmware(gadget)
      }
      ["END", ..] => {
        number = @clients[device].current.take() else panic("the device isn't in a test")
        expect line == "END {number} {@running[number].outcome()}"
      }
      else => {}
    }
  }
}

fn feature_bits(list: Str) -> u64 {
  var bits = u64(0)
  for at, name in feature_names {
    if list.contains(name) { bits += u64(1) << at }
  }

  bits
}

fn Running.outcome(self) -> Str {
  if @verdicts.size < 2 { "void" } else if @plain.has_passed { "passed" } else { "failed" }
}

fn is_own(played: PlainTest, maker: Maker) -> Bool {
  Gadget.all.any(gadget => gadget.maker == maker and played.involves(Int(gadget)))
}

// The failure may be other makers'.
fn Event.retest(edit self, maker: Maker, nth_latest: u8) {
  failures = @counted.tests.filter(each => not each.has_passed).reversed()
  if failures.is_empty() { return }
  failure = failures[nth_latest % failures.size]
  reply = @ask(maker, "RETEST {failure.number}\n")
  expect reply == [if is_own(failure, maker) { "OK" } else { "ERR no_such_failure" }]
  if is_own(failure, maker) { @counted.open_retest(failure) }
}

// A report counts the tests that had both verdicts on the current firmware, and no others. Only
// those close its retests.
fn Event.check_report(edit self, maker: Maker) {
  var passed = 0, failed = 0
  lines = @ask(maker, "REPORT\n")
  for line in lines {
    ["PAIRING", _, _, passes, failures] = line.words().list() else continue
    passed += passes.trim_prefix("passed=").to_int() else panic("a pairing counts its passes")
    failed += failures.trim_prefix("failed=").to_int() else panic("a pairing counts its failures")
  }

  own = @counted.tests.filter(each => is_own(each, maker))
  expect passed == own.count(each => each.has_passed) and passed + failed == own.size

  listed = lines.filter(line => line.starts_with("RETEST "))
  retests = @counted.retests.filter(each => is_own(each.failure, maker))
  own_devices = Gadget.all.filter(gadget => gadget.maker == maker).map(gadget => Int(gadget))
  expect listed.size == retests.size
  for at, retest in retests.sorted_by(each => each.failure.number) {
    expect listed[at].starts_with("RETEST {retest.failure.number} ")
    expect listed[at].ends_with(" {@counted.ending(retest, own_devices)}")
  }
}
