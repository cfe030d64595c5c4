// Proves that what a maker is told doesn't depend on other makers' names. Nothing calls this code.
import ./report
import ./state { agree_on_names_of, differ_only_in_names, State }

pub proof fn report_ignores_other_names(a: State, b: State, reader: Str) {
  require differ_only_in_names(a, b), agree_on_names_of(a, b, reader)
  claim if report.lines_for(a, reader) returns in_a {
    if report.lines_for(b, reader) returns in_b { in_a == in_b }
  }

  if a.find_maker(reader) is some(maker) { state.own_devices_agree(a, b, maker) }
}
