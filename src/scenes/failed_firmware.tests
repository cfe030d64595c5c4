// Scenes about `was=`, which gives the firmware that a retest's failure was on.
import tasks
import server/scenarios { power_loss, start }
import ./helpers {
  acme_view, all_features, ask, begin_test, bolt_view, dial_in, fail_on_hdr, flash_box, flash_tv,
  lines_of, receive, report_of, run_test, send, sign_in, with_relay,
}

with scenarios

// Tv fails tests 1 and 6 on firmware 3.2, and then runs the retest on 3.3.
fn retest_on_new_firmware(verdict: Str) {
  fail_on_hdr()
  flash_tv("3.3")
  expect report_of("bolt")[2..] == ["RETEST 6 {bolt_view} hdr open was=3.2"]
  run_test(7, "hdr", verdict)
  expect lines_of("bolt", "RETEST") == ["RETEST 6 {bolt_view} hdr {verdict}ed test=7 was=3.2"]
}

test "a retest says which firmware failed, even after a crash" {
  with_relay(() => {
    retest_on_new_firmware("pass")
    before = report_of("bolt")
    if each(true, false) { scenarios.kill() } else { power_loss() }
    start([])
    expect report_of("bolt") == before
  })
}

test "the version that failed stays through further firmware, even if it comes back" {
  with_relay(() => {
    fail_on_hdr()
    for firmware in ["3.3", "3.4", "3.2"] {
      flash_tv(firmware)
      expect lines_of("bolt", "RETEST") == ["RETEST 6 {bolt_view} hdr open was=3.2"]
    }
  })
}

test "a retest that replaces another goes by its own failure" {
  with_relay(() => {
    retest_on_new_firmware("fail")
    flash_tv("3.4")
    expect lines_of("bolt", "RETEST") == ["RETEST 7 {bolt_view} hdr open was=3.3"]
  })
}

test "a retest of a current failure gives no version" {
  with_relay(() => {
    retest_on_new_firmware("fail")
    expect ask("bolt", "RETEST 7") == "OK"
    expect lines_of("bolt", "RETEST") == ["RETEST 7 {bolt_view} hdr open"]
    flash_tv("3.3")
    expect lines_of("bolt", "RETEST") == ["RETEST 7 {bolt_view} hdr open"]
  })
}

test "a retest that a maker opened gains the version with new firmware" {
  with_relay(() => {
    fail_on_hdr()
    expect ask("bolt", "RETEST 1") == "OK"
    expect report_of("bolt").last() == "RETEST 1 {bolt_view} hdr,arc,cec open"
    flash_tv("3.3")
    expect report_of("bolt").last_items(2)
      == ["RETEST 1 {bolt_view} hdr,arc,cec open was=3.2", "RETEST 6 {bolt_view} hdr open was=3.2"]
  })
}

test "a maker is told its own device's version, and never the partner's" {
  with_relay(() => {
    fail_on_hdr()
    if each(true, false) {
      flash_box("1.1")
      expect report_of("acme").last() == "RETEST 6 {acme_view} hdr open was=1.0"
      expect lines_of("bolt", "RETEST") == ["RETEST 6 {bolt_view} hdr open"]
      flash_tv("3.3")
    } else {
      flash_tv("3.3")
      expect lines_of("acme", "RETEST") == ["RETEST 6 {acme_view} hdr open"]
      flash_box("1.1")
    }

    expect lines_of("acme", "RETEST") == ["RETEST 6 {acme_view} hdr open was=1.0"]
    expect lines_of("bolt", "RETEST") == ["RETEST 6 {bolt_view} hdr open was=3.2"]
  })
}

test "a failure that races with both devices' new firmware is given the versions that it was on" {
  with_relay(() => {
    fail_on_hdr()
    flash_tv("3.3")
    begin_test(7, "hdr")
    expect send("tv", "VERDICT 7 fail") == "OK"
    sign_in("new-box", "acme")
    sign_in("new-tv", "bolt")
    requests: List<(Text, Text)> = [
      ("box", "VERDICT 7 pass"),
      ("new-box", "DEVICE box 1.1 source {all_features}"),
      ("new-tv", "DEVICE tv 3.4 sink {all_features}"),
    ]

    replies =
      simulate(only: [], () => tasks.map(requests, ((name, request)) => send(name, request)))
    was_announced = (replies[0] + receive("box") + receive("tv")).contains("END 7 failed")

    // It can count even if both were replaced before its END. A restart reuses its number if not.
    power_loss()
    start([])
    flash_box("1.1")
    flash_tv("3.4")
    expect send("box", "READY") == "OK"
    started = send("tv", "READY")
    (failure, version) = if was_announced or started.contains("TEST 8") {
      (7, "3.3")
    } else {
      (6, "3.2")
    }

    expect started == "OK\nTEST {failure + 1} sink hdr"
    expect lines_of("acme", "RETEST") == ["RETEST {failure} {acme_view} hdr open was=1.0"]
    expect lines_of("bolt", "RETEST") == ["RETEST {failure} {bolt_view} hdr open was={version}"]
  })
}

// The relay wrote these two folders before it kept earlier versions, and the zeros that padded
// their journals have been cut off. Both have the tests of `fail_on_hdr()`. Then in
// cleared/, tv dialed in with 3.3, and in current/, bolt sent `RETEST 1`.
const old_cleared: [(Str, [u8])] = embed "../old_data/cleared/"
const old_current: [(Str, [u8])] = embed "../old_data/current/"

test "a retest whose failure an older relay cleared never gets a version" {
  with_relay(extra: ["DATA=."], files: old_cleared, () => {
    expect lines_of("bolt", "RETEST") == ["RETEST 6 {bolt_view} hdr open"]
    dial_in("tv", "bolt", "3.4 sink {all_features}")
    expect lines_of("bolt", "RETEST") == ["RETEST 6 {bolt_view} hdr open"]
    dial_in("box", "acme", "1.1 source {all_features}")
    expect lines_of("acme", "RETEST") == ["RETEST 6 {acme_view} hdr open"]

    run_test(7, "hdr", "fail")
    expect lines_of("bolt", "RETEST") == ["RETEST 6 {bolt_view} hdr failed test=7"]
    flash_tv("3.5")
    expect lines_of("bolt", "RETEST") == ["RETEST 7 {bolt_view} hdr open was=3.4"]
  })
}

test "a failure that an older relay left current gets its version" {
  with_relay(extra: ["DATA=."], files: old_current, () => {
    expect lines_of("bolt", "RETEST") == ["RETEST 1 {bolt_view} hdr,arc,cec open"]
    dial_in("tv", "bolt", "3.3 sink {all_features}")
    expect lines_of("bolt", "RETEST")
      == ["RETEST 1 {bolt_view} hdr,arc,cec open was=3.2", "RETEST 6 {bolt_view} hdr open was=3.2"]
  })
}
