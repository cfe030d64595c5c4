// Scenes about what a report blames for its failures.
import tasks
import server/scenarios { close, power_loss, start }
import ./helpers {
  all_features, ask, bolt_view, dial_in, dial_in_box_and_tv, expect_started, fail_on_hdr,
  finish_test, flash_tv, lines_of, play, ready_and_wait, report_of, run_test, with_relay,
}

with scenarios

// ## A whole event

test "a whole event finds the broken feature, tells no names, and reads the same after a restart" {
  with_relay(() => {
    dial_in("tv", "acme", "tv-1.0 sink hdr,arc,cec")
    dial_in("box", "bolt", "box-1.0 source,sink hdr,arc,cec")
    dial_in("player", "core", "player-1.0 source,sink hdr,arc")
    heard = simulate(only: [], () => {
      tasks.map(
        ["tv", "box", "player"],
        name => play(name, if name == "tv" { "arc" } else { none }),
      )
    })

    reports = ["acme", "bolt", "core"].map(report_of)
    findings = reports.map(lines => lines.filter(line => line.starts_with("FINDING")))
    expect findings[0] is [own] and own.starts_with("FINDING isolated tv/sink/arc ")
    for others in findings[1..] {
      expect others is [line]
        and line.starts_with("FINDING isolated peer#")
        and line.contains("/sink/arc ")
    }

    names = [["acme", "tv"], ["bolt", "box"], ["core", "player"]]
    for reader, lines in reports {
      told = heard[reader] + lines.join("\n")
      for owner, own_names in names {
        expect own_names.any(name => told.contains(name)) == (owner == reader)
      }
    }

    power_loss()
    start([])
    expect ["acme", "bolt", "core"].map(report_of) == reports
  })
}

// ## Failures that could be either device's

fn expect_box_and_tv_named() {
  expect lines_of("acme", "FINDING")
    == ["FINDING weak box/source/hdr|peer#2/sink/hdr failures=1 tests=4"]
  expect lines_of("bolt", "FINDING")
    == ["FINDING weak peer#3/source/hdr|tv/sink/hdr failures=1 tests=4"]
}

test "a weak finding names both devices, unless one is chosen with a second partner" {
  with_relay(() => {
    for (name, maker) in [("box", "acme"), ("cam", "core"), ("hub", "dyne"), ("dock", "echo")] {
      dial_in(name, maker, "1 source hdr")
    }

    for (name, maker) in [("tv", "bolt"), ("panel", "core")] { dial_in(name, maker, "1 sink hdr") }
    run_test(1, "hdr", "pass", sink: "panel")
    run_test(2, "hdr", "pass", source: "cam")
    run_test(3, "hdr", "pass", source: "hub")
    run_test(4, "hdr", "fail", source_says: "fail")
    run_test(5, "-", "pass")
    expect_box_and_tv_named()

    run_test(6, "hdr", "pass", source: "dock", sink: "panel")
    run_test(7, "hdr", "fail", source: "dock", source_says: "fail")
    run_test(8, "-", "pass", source: "dock")
    expect lines_of("acme", "FINDING") == ["FINDING weak peer#2/sink/hdr failures=1 tests=4"]
    expect lines_of("bolt", "FINDING") == ["FINDING weak tv/sink/hdr failures=2 tests=4,7"]

    close("dock")
    dial_in("dock", "echo", "2 source hdr")
    expect_box_and_tv_named()
  })
}

// ## Other devices' faults

fn fail_on_hdr_and_meet_amp() {
  fail_on_hdr()
  dial_in("amp", "dyne", "1 sink {all_features}")
  run_test(7, "hdr", "fail", sink: "amp", source_says: "fail")
}

test "a tie isn't broken by a partner that fails everything" {
  with_relay(() => {
    fail_on_hdr_and_meet_amp()
    run_test(8, "-", "fail", sink: "amp", source_says: "fail")
    expect lines_of("acme", "FINDING") == [
      "FINDING isolated peer#2/sink/- failures=2 tests=7,8",
      "FINDING tied box/source/hdr|peer#1/sink/hdr failures=2 tests=1,6",
    ]
    expect lines_of("bolt", "FINDING")
      == ["FINDING tied peer#1/source/hdr|tv/sink/hdr failures=2 tests=1,6"]
  })
}

test "a tie is broken by a second partner that fails the same feature" {
  with_relay(() => {
    fail_on_hdr_and_meet_amp()
    run_test(8, "-", "pass", sink: "amp")
    run_test(9, "arc,cec", "pass", sink: "amp")
    expect lines_of("acme", "FINDING") == ["FINDING likely box/source/hdr failures=3 tests=1,6,7"]
  })
}

test "a weak finding keeps its feature when other devices' faults are isolated" {
  with_relay(() => {
    fail_on_hdr()
    expected: List<Text> = ["FINDING weak peer#1/source/hdr|tv/sink/hdr failures=2 tests=1,6"]
    dial_in("cam", "core", "1 source {all_features}")
    dial_in("amp", "dyne", "1 sink {all_features}")
    _ = tasks.map(["box", "tv", "cam", "amp"], name => play(name, none))
    expect lines_of("bolt", "FINDING") == expected

    for (sink, maker, broken) in [("bar", "echo", "arc"), ("panel", "flux", "cec")] {
      dial_in(sink, maker, "1 sink {all_features}")
      _ = tasks.map(["box", "cam", sink], name => {
        if name == sink { play(name, broken) } else { play(name, none, is_waiting: true) }
      })

      expect lines_of(maker, "FINDING") is [own]
        and own.starts_with("FINDING isolated {sink}/sink/{broken} ")
      expect lines_of("bolt", "FINDING") == expected
    }
  })
}

// ## Flukes

// Tv always fails hdr, and fails test 2 by accident.
fn disprove_a_fluke() {
  dial_in_box_and_tv()
  run_test(1, all_features, "fail")
  run_test(2, "-", "fail")
  ready_and_wait()
  expect ask("bolt", "RETEST 2") == "OK"
  expect_started(3, "-")
  finish_test(3, "pass")
  run_test(4, "cec", "pass")
  run_test(5, "hdr", "fail")
  run_test(6, "arc", "pass")
  run_test(7, "arc,cec", "pass")
}

test "a fluke whose retest has passed doesn't hide a real fault" {
  with_relay(() => {
    disprove_a_fluke()
    expect report_of("bolt")[3..] == [
      "FINDING tied peer#1/source/hdr|tv/sink/hdr failures=2 tests=1,5",
      "FINDING weak peer#1/source/-|tv/sink/- failures=1 tests=2",
      "RETEST 2 {bolt_view} - passed test=3",
    ]
  })
}

test "new firmware retests both a fluke whose retest has passed and the real fault" {
  with_relay(() => {
    disprove_a_fluke()
    flash_tv("3.3")
    expect lines_of("bolt", "RETEST")
      == ["RETEST 2 {bolt_view} - open was=3.2", "RETEST 5 {bolt_view} hdr open was=3.2"]
  })
}

test "a fluke on one feature doesn't hide a fault in a pair with it" {
  with_relay(() => {
    fail_on_hdr()
    expect ask("bolt", "RETEST 6") == "OK"
    run_test(7, "hdr", "pass")
    run_test(8, "hdr,arc", "fail")
    run_test(9, "hdr,cec", "pass")
    expect lines_of("acme", "FINDING") == [
      "FINDING tied box/source/hdr,arc|peer#1/sink/hdr,arc failures=2 tests=1,8",
      "FINDING weak box/source/hdr|peer#1/sink/hdr failures=1 tests=6",
    ]
  })
}

test "a pass disproves a failure that comes after it" {
  with_relay(() => {
    fail_on_hdr()
    for (number, verdict) in [(7, "pass"), (8, "fail")] {
      expect ask("bolt", "RETEST 6") == "OK"
      run_test(number, "hdr", verdict)
    }

    expect report_of("bolt")[3..] == [
      "FINDING tied peer#1/source/hdr,arc|peer#1/source/hdr,cec|tv/sink/hdr,arc|tv/sink/hdr,cec failures=1 tests=1",
      "FINDING weak peer#1/source/hdr|tv/sink/hdr failures=2 tests=6,8",
      "RETEST 6 {bolt_view} hdr failed test=8",
    ]

    flash_tv("3.3")
    expect lines_of("bolt", "RETEST")
      == ["RETEST 1 {bolt_view} hdr,arc,cec open was=3.2", "RETEST 8 {bolt_view} hdr open was=3.2"]
  })
}
