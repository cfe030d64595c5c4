// Scenes in which a maker, or new firmware, has a failure tested again.
import tasks
import server/scenarios { close, power_loss, set_disk_fault, start, wait }
import ./helpers {
  acme_view, all_features, ask, begin_test, bolt_view, dial_in, expect_started, fail_on_hdr,
  finish_test, fix_tv_and_restart, flash_box, flash_tv, lines_of, ready_and_wait, receive, redial,
  report_of, run_test, send, sign_in, with_relay,
}

with scenarios

test "only a current failure of one's own can be retested" {
  with_relay(() => {
    fail_on_hdr()
    expect ask("core", "RETEST 6") == "ERR no_such_failure"
    dial_in("cam", "core", "1 source {all_features}")
    expect ask("core", "RETEST 6") == "ERR no_such_failure"
    for number in [0, 2, 99] {
      expect ask("acme", "RETEST {number}") == "ERR no_such_failure"
    }

    expect ask("acme", "RETEST six") == "ERR bad_request"
    expect send("box", "RETEST 6") == "ERR out_of_order"
    expect ["acme", "bolt", "core"].flat_map(maker => lines_of(maker, "RETEST")) == []
  })
}

test "both makers' reports list their retests by failure number, even after a power failure" {
  with_relay(() => {
    fail_on_hdr()
    before = report_of("acme")
    for (maker, number) in [("acme", 6), ("bolt", 1), ("bolt", 6)] {
      expect ask(maker, "RETEST {number}") == "OK"
    }

    power_loss()
    start([])
    expect report_of("acme")
      == before + ["RETEST 1 {acme_view} hdr,arc,cec open", "RETEST 6 {acme_view} hdr open"]
    expect lines_of("bolt", "RETEST")
      == ["RETEST 1 {bolt_view} hdr,arc,cec open", "RETEST 6 {bolt_view} hdr open"]
  })
}

test "a retest starts at once, and a pass lets what the failure held back be tested" {
  with_relay(() => {
    fail_on_hdr()
    ready_and_wait()
    expect ask("acme", "RETEST 6") == "OK"
    expect_started(7, "hdr")
    expect ask("bolt", "RETEST 6") == "OK"
    expect report_of("bolt")[4..] == ["RETEST 6 {bolt_view} hdr open"]

    finish_test(7, "pass")
    expect report_of("acme") == [
      "DEVICE box 1.0 source hdr,arc,cec",
      "COVERAGE box/source features=3 features_tried=3 features_passed=3 pairs=3 pairs_tried=3 pairs_passed=1",
      "PAIRING box/source peer#1/sink passed=5 failed=2",
      "FINDING tied box/source/hdr,arc|box/source/hdr,cec|peer#1/sink/hdr,arc|peer#1/sink/hdr,cec failures=1 tests=1",
      "FINDING weak box/source/hdr|peer#1/sink/hdr failures=1 tests=6",
      "RETEST 6 {acme_view} hdr passed test=7",
    ]

    for (number, features) in [(8, "hdr,arc"), (9, "hdr,cec")] {
      run_test(number, features, "pass")
    }

    expect lines_of("acme", "FINDING")
      == ["FINDING weak box/source/hdr|peer#1/sink/hdr failures=2 tests=1,6"]

    ready_and_wait()
    expect ask("bolt", "RETEST 1") == "OK"
    expect_started(10, all_features)
    finish_test(10, "fail")
    power_loss()
    start([])
    passed = "RETEST 6 {acme_view} hdr passed test=7"
    expect report_of("acme").last_items(2)
      == ["RETEST 1 {acme_view} hdr,arc,cec failed test=10", passed]

    expect ask("acme", "RETEST 10") == "OK"
    expect lines_of("acme", "RETEST") == [passed, "RETEST 10 {acme_view} hdr,arc,cec open"]
  })
}

test "retests come before other tests, lowest failure number first" {
  with_relay(() => {
    fail_on_hdr()
    for number in [6, 1] { expect ask("acme", "RETEST {number}") == "OK" }
    dial_in("cam", "core", "1 source {all_features}")
    expect send("cam", "READY") == "OK"
    for (number, features) in [(7, all_features), (8, "hdr")] { run_test(number, features, "fail") }

    expect send("box", "READY") == "OK"
    expect send("tv", "READY").starts_with("OK\nTEST 9 ") and receive("box") == ""
  })
}

test "a retest that has passed is open again when it's asked for again" {
  with_relay(() => {
    fail_on_hdr()
    for (number, verdict) in [(7, "pass"), (8, "fail")] {
      expect ask("acme", "RETEST 6") == "OK"
      expect lines_of("acme", "RETEST") == ["RETEST 6 {acme_view} hdr open"]
      run_test(number, "hdr", verdict)
      expect lines_of("acme", "RETEST") == ["RETEST 6 {acme_view} hdr {verdict}ed test={number}"]
    }
  })
}

test "a retest starts even if the maker who asked has hung up" {
  with_relay(() => {
    fail_on_hdr()
    ready_and_wait()
    sign_in("desk", "acme")
    set_disk_fault(:slow(3s))
    expect send("desk", "RETEST 6") == ""
    close("desk")
    wait(10s)
    expect_started(7, "hdr")
  })
}

test "a retest that both makers ask for as its devices get ready is run once" {
  with_relay(() => {
    fail_on_hdr()
    for maker in ["acme", "bolt"] { sign_in(maker, maker) }
    requests = [("acme", "RETEST 6"), ("bolt", "RETEST 6"), ("box", "READY"), ("tv", "READY")]
    replies =
      simulate(only: [], () => tasks.map(requests, ((name, request)) => send(name, request)))
    expect replies[..2] == ["OK", "OK"]
    expect (replies[2] + receive("box")).replace("\n", "") == "OKTEST 7 source hdr"
    expect (replies[3] + receive("tv")).replace("\n", "") == "OKTEST 7 sink hdr"
    finish_test(7, "fail")
    ready_and_wait()
    expect lines_of("acme", "RETEST") == ["RETEST 6 {acme_view} hdr failed test=7"]
  })
}

test "a failure that's repeated with one partner is still tried first with another" {
  with_relay(() => {
    fail_on_hdr()
    expect ask("acme", "RETEST 6") == "OK"
    run_test(7, "hdr", "fail")
    dial_in("cam", "core", "1 source {all_features}")
    begin_test(8, "hdr", source: "cam")
  })
}

test "a retest that can't be saved is refused, and isn't opened" {
  with_relay(() => {
    fail_on_hdr()
    ready_and_wait()
    set_disk_fault(:full)
    expect ask("acme", "RETEST 6") == "ERR try_later"
    set_disk_fault(:ok)
    expect lines_of("acme", "RETEST") == [] and receive("box") == ""
  })
}

test "new firmware retests what failed, until it lacks the feature or the role" {
  with_relay(() => {
    fix_tv_and_restart()
    flash_box("1.0")
    expect send("cam", "READY") == "OK"
    run_test(7, "hdr", "fail")
    expect lines_of("acme", "RETEST") == ["RETEST 6 {acme_view} hdr failed test=7"]

    flash_tv("3.4")
    expect lines_of("acme", "RETEST") == ["RETEST 7 {acme_view} hdr open"]
    redial("tv", "bolt", each("3.5 sink arc,cec", "3.5 source hdr,arc,cec"))
    expect ["acme", "bolt", "core"].flat_map(maker => lines_of(maker, "RETEST")) == []
  })
}

test "a pass on earlier firmware doesn't close a retest" {
  with_relay(() => {
    fail_on_hdr()
    expect ask("acme", "RETEST 6") == "OK"
    begin_test(7, "hdr")
    expect send("tv", "VERDICT 7 pass") == "OK"
    sign_in("new-tv", "bolt")
    simulate(only: [], () => {
      _ = tasks.all(
        () => send("box", "VERDICT 7 pass"),
        () => send("new-tv", "DEVICE tv 3.3 sink {all_features}"),
      )
    })

    // If the pass was saved first, it disproved test 6. A restart reuses its number if not.
    lines = lines_of("acme", "RETEST")
    power_loss()
    start([])
    flash_box("1.0")
    flash_tv("3.3")
    expect send("box", "READY") == "OK"
    if send("tv", "READY").starts_with("OK\nTEST 7 ") {
      expect lines == ["RETEST 6 {acme_view} hdr open"]
    } else {
      expect receive("box") == "TEST 8 source {all_features}"
      expect lines == ["RETEST 1 {acme_view} hdr,arc,cec open", "RETEST 6 {acme_view} hdr open"]
    }
  })
}

test "a build that fails everything loses an earlier fault's retest, and more tests find the fault" {
  with_relay(() => {
    fail_on_hdr()
    flash_tv("3.3")
    run_test(7, "hdr", "fail")
    run_test(8, "-", "fail")
    flash_tv("3.4")
    run_test(9, "-", "pass")
    expect lines_of("bolt", "FINDING") == []
    expect lines_of("bolt", "RETEST") == ["RETEST 8 {bolt_view} - passed test=9 was=3.3"]

    for at, features in [all_features, "cec", "hdr", "arc", "arc,cec"] {
      run_test(10 + at, features, if features.contains("hdr") { "fail" } else { "pass" })
    }

    expect lines_of("bolt", "FINDING")
      == ["FINDING tied peer#1/source/hdr|tv/sink/hdr failures=2 tests=10,12"]
  })
}
