// Scenes in which a device waits for its retest's partner.
import tasks
import server/scenarios { close, wait, write_bytes }
import ./helpers {
  acme_view, all_features, begin_test, crash_tv, dial_in, finish_test, fix_tv_and_restart,
  flash_box, lines_of, receive, redial, run_test, send, sign_in, with_relay,
}

with scenarios

// Cam is waiting, and tv has an open retest with box, which is connected but isn't ready.
fn prepare_to_hold() {
  fix_tv_and_restart()
  flash_box("1.0")
  expect send("cam", "READY") == "OK"
}

test "a device waits for its retest's partner only if it asks to" {
  with_relay(() => {
    prepare_to_hold()
    if each(true, false) {
      expect send("tv", "READY") == "OK\nTEST 7 sink {all_features}"
      expect receive("cam") == "TEST 7 source {all_features}"
      return
    }

    expect send("tv", "READY retest") == "OK"
    wait(1m)
    expect send("tv", "READY") == "ERR out_of_order"
    expect send("box", "READY") == "OK\nTEST 7 source hdr"
    expect receive("tv") == "TEST 7 sink hdr"
    finish_test(7, "pass")
    expect lines_of("acme", "RETEST") == ["RETEST 6 {acme_view} hdr passed test=7"]
    expect send("tv", "READY retest").starts_with("OK\nTEST 8 sink ")
  })
}

test "a hold ends when the partner leaves, even if it comes straight back, or drops the feature" {
  with_relay(() => {
    prepare_to_hold()
    expect send("tv", "READY retest") == "OK"
    sign_in("new-box", "acme")
    (hangs_up, device_line, retests_left) =
      each((true, "", 1), (true, "1.0 source {all_features}", 1), (false, "1.1 source arc", 0))
    since = scenarios.checkpoint()
    if hangs_up { close("box") }
    if device_line != "" { expect send("new-box", "DEVICE box {device_line}") == "OK" }
    expect write_bytes("tv", "", 2s).bytes() == "TEST 7 sink {all_features}\n"
    expect scenarios.checkpoint().at - since.at < 2_000
    expect receive("cam") == "TEST 7 source {all_features}"
    expect lines_of("acme", "RETEST") == ["RETEST 6 {acme_view} hdr open"].first_items(retests_left)
  })
}

test "a hold ends when its retest is removed, even if the partner's old connection is stuck" {
  with_relay(() => {
    prepare_to_hold()
    dial_in("panel", "core", "1 sink -")
    begin_test(7, "-", sink: "panel")
    for _ in 0..3 { expect send("panel", "SEND 7 {"x".repeat(60_000)}") == "OK" }
    expect send("tv", "READY retest") == "OK"
    sign_in("new-box", "acme")
    expect send("new-box", "DEVICE box 1.1 source arc") == "OK"
    expect write_bytes("tv", "", 2s).bytes() == "TEST 8 sink {all_features}\n"
  })
}

test "a hold outlasts a partner that takes over from its old connection" {
  with_relay(() => {
    prepare_to_hold()
    expect send("tv", "READY retest") == "OK"
    sign_in("new-box", "acme")
    expect send("new-box", "DEVICE box {each("1.0", "1.1")} source {all_features}") == "OK"
    wait(5s)
    expect send("new-box", "READY") == "OK\nTEST 7 source hdr"
  })
}

test "a hold ends after the test timeout" {
  with_relay(extra: ["--test-timeout", "3s"], () => {
    dial_in("box", "acme", "1 source hdr")
    dial_in("tv", "bolt", "1 sink hdr")
    run_test(1, "hdr", "fail", source_says: "fail")
    redial("tv", "bolt", "2 sink hdr")
    dial_in("cam", "core", "1 source hdr")
    expect send("cam", "READY") == "OK"
    wait(each(0ms, 250ms, 500ms, 750ms))

    since = scenarios.checkpoint()
    expect send("tv", "READY retest") == "OK"
    expect write_bytes("tv", "", 10s).bytes() == "TEST 2 sink hdr\n"
    expect 3_100 <= scenarios.checkpoint().at - since.at <= 5_000  // A read takes 100 ms.
    expect receive("cam") == "TEST 2 source hdr"
    expect lines_of("acme", "RETEST") == ["RETEST 1 {acme_view} hdr open"]
  })
}

test "holds that end together, as another device gets ready, give each device one test" {
  with_relay(() => {
    sinks = ["tv", "amp", "bar"]
    dial_in("box", "acme", "1 source -")
    for at, sink in sinks {
      dial_in(sink, "bolt", "1 sink -")
      run_test(at + 1, "-", "fail", sink: sink, source_says: "fail")
    }

    redial("box", "acme", "2 source -")
    sources = ["cam", "hub", "dock"]
    for source in sources { dial_in(source, "core", "1 source -") }
    for source in sources[..2] { expect send(source, "READY") == "OK" }
    for sink in sinks { expect send(sink, "READY retest") == "OK" }
    (reply, _) =
      simulate(only: [], () => tasks.all(() => send("dock", "READY"), () => close("box")))

    wait(1s)
    told = [receive("cam"), receive("hub"), (reply + receive("dock")).trim_prefix("OK").trim()]
    expect told.sorted() == ["TEST 4 source -", "TEST 5 source -", "TEST 6 source -"]
    expect sinks.map(receive).sorted() == ["TEST 4 sink -", "TEST 5 sink -", "TEST 6 sink -"]
  })
}

test "nobody is held for a partner that isn't connected" {
  with_relay(() => {
    fix_tv_and_restart()
    expect send("cam", "READY") == "OK"
    expect send("tv", "READY retest") == "OK\nTEST 7 sink {all_features}"
    expect lines_of("acme", "RETEST") == ["RETEST 6 {acme_view} hdr open"]
  })
}

test "nobody is held for a retest that has been void twice" {
  with_relay(() => {
    fix_tv_and_restart()
    flash_box("1.0")
    for number in [7, 8] {
      begin_test(number, "hdr")
      crash_tv(number, firmware: "3.3")
    }

    expect lines_of("acme", "RETEST") == ["RETEST 6 {acme_view} hdr open"]
    for name in ["box", "cam"] { expect send(name, "READY") == "OK" }
    expect send("tv", "READY retest") == "OK\nTEST 9 sink {all_features}"
    expect receive("cam") == "TEST 9 source {all_features}"
  })
}

test "a hold that races with its partner's leaving doesn't last" {
  with_relay(() => {
    prepare_to_hold()
    (reply, _) = simulate(only: [], () => {
      tasks.all(() => send("tv", "READY retest"), () => close("box"))
    })

    wait(1s)
    expect (reply + receive("tv")).replace("\n", "") == "OKTEST 7 sink {all_features}"
  })
}
