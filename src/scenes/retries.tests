// Scenes in which tests keep being cut short.
import tasks
import server/scenarios { close, send_sigterm, start, wait }
import ./helpers {
  acme_view, all_features, ask, begin_test, bolt_view, crash_tv, dial_in, dial_in_box_and_tv,
  expect_started, fail_on_hdr, finish_test, flash_tv, lines_of, ready_and_wait, receive, report_of,
  run_test, send, sign_in, with_relay,
}

with scenarios

// ## Devices that crash

// Returns the words of the notice that starts the box's next test, if it gets one at once.
fn next_test_of_box() -> List<Text> {
  expect send("tv", "READY") == "OK"
  send("box", "READY").trim_prefix("OK").words().map(word => "{word}")
}

test "a device that crashes on one feature still has its others tested" {
  with_relay(() => {
    dial_in_box_and_tv()
    for _ in 0..10 {
      ["TEST", number, _, enabled] = next_test_of_box() else break
      if enabled.contains("arc") {
        crash_tv(number.to_int() else panic("a test has a number"))
        continue
      }

      for name in ["box", "tv"] { _ = send(name, "VERDICT {number} pass") }
      expect receive("box") == "END {number} passed"
    }

    expect report_of("bolt")[1..] == [
      "COVERAGE tv/sink features=3 features_tried=2 features_passed=2 pairs=3 pairs_tried=1 pairs_passed=1",
      "PAIRING peer#1/source tv/sink passed=4 failed=0",
      "STALLED tv/sink/arc voids=3 partners=1",
    ]
  })
}

test "a device that always crashes doesn't keep its partner from one that's waiting" {
  with_relay(() => {
    dial_in_box_and_tv()
    dial_in("screen", "core", "1.0 sink hdr")
    expect send("screen", "READY") == "OK"
    for number in 1..=2 {
      expect next_test_of_box().last() == "hdr,arc,cec"
      crash_tv(number)
    }

    _ = next_test_of_box()
    expect receive("screen") == "TEST 3 sink hdr"
  })
}

test "a test that was cut short twice is split up, until there's new firmware" {
  with_relay(() => {
    dial_in_box_and_tv()
    for number in 1..=2 {
      _ = next_test_of_box()
      crash_tv(number)
    }

    (firmware, expected) = each(("3.2", "-"), ("3.3", "hdr,arc,cec"))
    flash_tv(firmware)
    expect next_test_of_box().last() == expected
  })
}

test "a retry that's void is repeated after a wait that doubles" {
  with_relay(() => {
    dial_in("box", "acme", "1.0 source -")
    dial_in("tv", "bolt", "3.2 sink {all_features}")
    for number in 1..=3 {
      expect next_test_of_box().last() == "-"
      crash_tv(number)
    }

    for (number, pause) in [(4, 10s), (5, 20s), (6, 40s)] {
      expect next_test_of_box() == []
      wait(pause - 2s)
      expect receive("box") == ""
      wait(2s)
      expect receive("box") == "TEST {number} source -"
      crash_tv(number)
    }
  })
}

// ## Retests that crash

test "a device that crashes in two open retests still has its other features tested" {
  with_relay(() => {
    fail_on_hdr()
    expect ask("bolt", "RETEST 1") == "OK"
    flash_tv("3.3")
    for at, features in [all_features, all_features, "hdr", "hdr"] {
      begin_test(7 + at, features)
      crash_tv(7 + at, firmware: "3.3")
    }

    run_test(11, "-", "pass")
    run_test(12, "arc", "pass")
    run_test(13, "cec", "pass")
    run_test(14, "arc,cec", "pass")
    expect report_of("bolt")[1..] == [
      "COVERAGE tv/sink features=3 features_tried=2 features_passed=2 pairs=3 pairs_tried=1 pairs_passed=1",
      "PAIRING peer#1/source tv/sink passed=4 failed=0",
      "RETEST 1 {bolt_view} hdr,arc,cec open was=3.2",
      "RETEST 6 {bolt_view} hdr open was=3.2",
      "STALLED tv/sink/hdr voids=4 partners=1",
    ]
  })
}

// Leaves the retest of test 6 open, after tries 7 to 9 were void.
fn crash_in_three_retests() {
  fail_on_hdr()
  expect ask("acme", "RETEST 6") == "OK"
  for number in 7..=9 {
    begin_test(number, "hdr")
    crash_tv(number)
  }
}

test "a retest that keeps being void stays open, and has the waits of a retry" {
  with_relay(() => {
    crash_in_three_retests()
    for (number, pause) in [(10, 10s), (11, 20s)] {
      ready_and_wait()
      expect ask("acme", "RETEST 6") == "OK"
      wait(pause - 3s)
      expect receive("box") == ""
      wait(3s)
      expect_started(number, "hdr")
      crash_tv(number)
    }

    expect lines_of("acme", "RETEST") == ["RETEST 6 {acme_view} hdr open"]
  })
}

test "a retest's void tries are counted afresh once it's replaced, or after a restart" {
  with_relay(() => {
    crash_in_three_retests()
    var number = 10
    if each(true, false) {
      ready_and_wait()
      wait(11s)
      expect_started(10, "hdr")
      finish_test(10, "fail")
      expect ask("acme", "RETEST {each(6, 10)}") == "OK"
      number = 11
    } else {
      send_sigterm()
      start([])
      for name in ["box", "tv"] { close(name) }
      dial_in_box_and_tv()
      number = 7
    }

    dial_in("cam", "core", "1 source {all_features}")
    expect send("cam", "READY") == "OK"
    for _ in 0..2 {
      begin_test(number, "hdr")
      crash_tv(number)
      number += 1
    }

    expect send("box", "READY") == "OK"
    expect send("tv", "READY").starts_with("OK\nTEST {number} ") and receive("box") == ""
  })
}

// ## What has stalled

fn crash_twice_and_pass_with_nothing_on(first: Int, source: Str) {
  for number in first..first + 2 {
    begin_test(number, "hdr", source)
    crash_tv(number, source, features: "hdr")
  }

  run_test(first + 2, "-", "pass", source)
}

const hdr_untried =
  "features=1 features_tried=0 features_passed=0 pairs=0 pairs_tried=0 pairs_passed=0"

test "both sides are told what keeps being cut short, until it passes or there's new firmware" {
  with_relay(() => {
    for (name, maker) in [("box", "acme"), ("cam", "core")] { dial_in(name, maker, "1 source hdr") }
    dial_in("tv", "bolt", "3.2 sink hdr")
    crash_twice_and_pass_with_nothing_on(1, "box")
    expect ["acme", "bolt", "core"].flat_map(maker => lines_of(maker, "STALLED")) == []

    begin_test(4, "hdr")
    crash_tv(4, features: "hdr")
    expect report_of("bolt") == [
      "DEVICE tv 3.2 sink hdr",
      "COVERAGE tv/sink {hdr_untried}",
      "PAIRING peer#1/source tv/sink passed=1 failed=0",
      "STALLED tv/sink/hdr voids=3 partners=1",
    ]

    acme_report = report_of("acme")
    expect acme_report == [
      "DEVICE box 1 source hdr",
      "COVERAGE box/source {hdr_untried}",
      "PAIRING box/source peer#1/sink passed=1 failed=0",
      "STALLED box/source/hdr voids=3 partners=1",
    ]

    crash_twice_and_pass_with_nothing_on(5, "cam")
    begin_test(8, "hdr", source: "cam")
    crash_tv(8, source: "cam", features: "hdr")
    expect lines_of("bolt", "STALLED") == ["STALLED tv/sink/hdr voids=6 partners=2"]
    close("tv")
    expect lines_of("bolt", "STALLED") == ["STALLED tv/sink/hdr voids=6 partners=2"]
    expect report_of("acme") == acme_report

    dial_in("tv", "bolt", "3.2 sink hdr")
    for name in ["box", "tv"] { expect send(name, "READY") == "OK" }
    wait(11s)
    expect receive("box") == "TEST 9 source hdr" and receive("tv") == "TEST 9 sink hdr"
    expect send("box", "VERDICT 9 pass") == "OK"
    expect send("tv", "VERDICT 9 pass") == "OK\nEND 9 passed"
    expect lines_of("acme", "STALLED") == []
    expect lines_of("bolt", "STALLED") == ["STALLED tv/sink/hdr voids=3 partners=1"]

    close("cam")
    dial_in("cam", "core", "2 source hdr")
    expect ["acme", "bolt", "core"].flat_map(maker => lines_of(maker, "STALLED")) == []
  })
}

test "a report that races with a void test and new firmware shows one moment or another" {
  with_relay(() => {
    dial_in("box", "acme", "1 source hdr")
    dial_in("tv", "bolt", "3.2 sink hdr")
    crash_twice_and_pass_with_nothing_on(1, "box")
    begin_test(4, "hdr")
    before = report_of("acme")
    for (name, maker) in [("reader", "acme"), ("new-tv", "bolt")] { sign_in(name, maker) }
    (reply, _, _) = simulate(only: [], () => {
      tasks.all(
        () => send("reader", "REPORT"),
        () => close("tv"),
        () => send("new-tv", "DEVICE tv 3.3 sink hdr"),
      )
    })

    seen = reply.lines().map(line => "{line}")
    stalled = before + ["STALLED box/source/hdr voids=3 partners=1"]
    expect seen[1..] == before or seen[1..] == stalled or seen[1..] == before[..2]
    expect report_of("acme") == before[..2]
  })
}

test "tests that run out of time stall too, until a restart" {
  with_relay(() => {
    dial_in("box", "acme", "1 source hdr")
    dial_in("tv", "bolt", "1 sink hdr")
    for (number, features) in [(1, "hdr"), (2, "hdr"), (3, "-")] {
      begin_test(number, features)
      wait(10m)
      for name in ["box", "tv"] { expect receive(name) == "END {number} void" }
    }

    lines = report_of("bolt")
    expect lines == [
      "DEVICE tv 1 sink hdr",
      "COVERAGE tv/sink {hdr_untried}",
      "STALLED tv/sink/- voids=3 partners=1",
    ]

    send_sigterm()
    start([])
    expect report_of("bolt") == lines[..2]
  })
}
