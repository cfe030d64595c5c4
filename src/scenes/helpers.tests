// What the scenes share. A scene runs the real main on a simulated network, disk and clock. The
// other files in this folder have them by subject, and main.tests has those about the whole relay.
import server/scenarios { close, power_loss, start, write_bytes }
import ../main

// ## The relay

const makers: [Str] = ["acme", "bolt", "core", "dyne", "echo", "flux"]
pub const all_features = "hdr,arc,cec"

pub fn arguments_for(features: Str) -> List<Text> {
  ["--listen", "127.0.0.1:8090", "--features", features]
}

// `extra` has any further variables and arguments, and `files` is what the disk starts with.
pub fn with_relay(
  features: Str = all_features,
  extra: [Str] = [],
  files: [(Str, [u8])] = [],
  scene: fn(),
) {
  tokens = makers.map(maker => "{maker}:token-of-maker-{maker}").join(",")
  usual = arguments_for(features) + ["MAKERS={tokens}"]
  scenarios.run(main.main, settings: usual.map(setting => setting[..]) + extra, files: files, scene)
}

// ## Connections

// Sends a line on the named connection, which stays open, and returns the lines that arrive.
pub fn send(connection: Str, line: Str) -> Text {
  write_bytes(connection, "{line}\n", 1s).bytes().utf8_lossy().trim_end()
}

pub fn receive(connection: Str) -> Text {
  write_bytes(connection, "", 1s).bytes().utf8_lossy().trim_end()
}

pub fn sign_in(connection: Str, maker: Str) {
  expect send(connection, "LOGIN token-of-maker-{maker}") == "OK {maker}"
}

// The device is named after its connection.
pub fn dial_in(connection: Str, maker: Str, firmware_and_abilities: Str) {
  sign_in(connection, maker)
  expect send(connection, "DEVICE {connection} {firmware_and_abilities}") == "OK"
}

pub fn redial(name: Str, maker: Str, firmware_and_abilities: Str) {
  close(name)
  dial_in(name, maker, firmware_and_abilities)
}

// ## Makers

pub fn ask(maker: Str, request: Str) -> Text {
  sign_in("desk", maker)
  reply = send("desk", request)
  close("desk")
  reply
}

pub fn report_of(maker: Str) -> List<Text> {
  lines = ask(maker, "REPORT").lines().map(line => "{line}")
  expect lines[0] == "OK {lines.size - 1}"
  copy lines[1..]
}

// Returns the lines of a maker's report that begin with this word.
pub fn lines_of(maker: Str, word: Str) -> List<Text> {
  report_of(maker).filter(line => line.starts_with(word))
}

// ## Tests

pub fn begin_test(number: Int, features: Str, source: Str = "box", sink: Str = "tv") {
  expect send(source, "READY") == "OK"
  expect send(sink, "READY") == "OK\nTEST {number} sink {features}"
  expect receive(source) == "TEST {number} source {features}"
}

// The sink speaks last, and the test has to end as it says.
pub fn finish_test(
  number: Int,
  sink_says: Str,
  source: Str = "box",
  sink: Str = "tv",
  source_says: Str = "pass",
) {
  expect send(source, "VERDICT {number} {source_says}") == "OK"
  expect send(sink, "VERDICT {number} {sink_says}") == "OK\nEND {number} {sink_says}ed"
  expect receive(source) == "END {number} {sink_says}ed"
}

pub fn run_test(
  number: Int,
  features: Str,
  sink_says: Str,
  source: Str = "box",
  sink: Str = "tv",
  source_says: Str = "pass",
) {
  begin_test(number, features, source, sink)
  finish_test(number, sink_says, source, sink, source_says)
}

// Plays a device until it has waited a while for a test, and returns all that it was sent. It
// reports a failure whenever the feature `broken` is on.
pub fn play(name: Str, broken: Str?, is_waiting: Bool = false) -> Text {
  var heard = "", request = if is_waiting { "" } else { "READY\n" }
  loop {
    arrived = write_bytes(name, request, 5s).bytes().utf8_lossy()
    if arrived == "" { return heard }
    heard.add(arrived)
    request = ""
    for line in arrived.lines() {
      match line.words().list() {
        ["TEST", number, _, enabled] => {
          has_fault = broken is some(feature) and enabled.split(',').has(feature)
          request.add("VERDICT {number} {if has_fault { "fail" } else { "pass" }}\n")
        }
        ["END", _, _] => request.add("READY\n")
        else => expect line == "OK"
      }
    }
  }
}

// ## Acme's box and bolt's tv, with every feature

// How each of the two makers' reports names the pairing of box and tv.
pub const acme_view = "box/source peer#1/sink"
pub const bolt_view = "peer#1/source tv/sink"

// Most scenes are about these two, on these versions until they're flashed.
pub fn dial_in_box_and_tv() {
  dial_in("box", "acme", "1.0 source {all_features}")
  dial_in("tv", "bolt", "3.2 sink {all_features}")
}

pub fn flash_tv(firmware: Str) { redial("tv", "bolt", "{firmware} sink {all_features}") }
pub fn flash_box(firmware: Str) { redial("box", "acme", "{firmware} source {all_features}") }

// Tv hangs up in this test, and dials in again with this firmware and these features.
pub fn crash_tv(
  number: Int,
  source: Str = "box",
  firmware: Str = "3.2",
  features: Str = all_features,
) {
  close("tv")
  expect receive(source) == "END {number} void"
  dial_in("tv", "bolt", "{firmware} sink {features}")
}

pub fn ready_and_wait() {
  for name in ["box", "tv"] { expect send(name, "READY") == "OK" }
}

pub fn expect_started(number: Int, features: Str) {
  expect receive("box") == "TEST {number} source {features}"
  expect receive("tv") == "TEST {number} sink {features}"
}

// Box and tv run all of their tests, and those with hdr fail.
pub fn fail_on_hdr() {
  dial_in_box_and_tv()
  for at, features in [all_features, "-", "arc", "cec", "arc,cec", "hdr"] {
    run_test(at + 1, features, if features.contains("hdr") { "fail" } else { "pass" })
  }
}

// Tv gets firmware 3.3, which opens the retest of test 6, and then the relay is restarted.
pub fn fix_tv_and_restart() {
  fail_on_hdr()
  ready_and_wait()
  flash_tv("3.3")
  expected: List<Text> = [
    "DEVICE box 1.0 source hdr,arc,cec",
    "COVERAGE box/source features=3 features_tried=0 features_passed=0 pairs=3 pairs_tried=0 pairs_passed=0",
    "RETEST 6 {acme_view} hdr open",
  ]

  expect report_of("acme") == expected
  expect ask("acme", "RETEST 6") == "ERR no_such_failure"
  power_loss()
  start([])
  expect report_of("acme") == expected
  flash_tv("3.3")
  dial_in("cam", "core", "1 source {all_features}")
}

// ## Box and tv, with only hdr in common

// Starts test 1, on hdr, between acme's box and bolt's tv.
pub fn start_first_test() {
  dial_in("box", "acme", "1.0 source hdr,arc")
  dial_in("tv", "bolt", "1.0 sink hdr,cec")
  begin_test(1, "hdr")
}

pub fn pass_first_test() {
  start_first_test()
  finish_test(1, "pass")
}

// Dials in the first test's devices on new connections, and returns whether they get a test.
pub fn is_first_test_repeated(tv_firmware: Str = "1.0") -> Bool {
  (box, tv) = ("box for {tv_firmware}", "tv on {tv_firmware}")
  sign_in(box, "acme")
  sign_in(tv, "bolt")
  expect send(box, "DEVICE box 1.0 source hdr,arc") == "OK"
  expect send(tv, "DEVICE tv {tv_firmware} sink hdr,cec") == "OK"
  expect send(box, "READY") == "OK"
  reply = send(tv, "READY")
  expect reply == "OK" or (reply.starts_with("OK\nTEST ") and reply.ends_with(" sink hdr"))
  reply != "OK"
}
