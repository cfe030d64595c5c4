// Finds what keeps being cut short. This blames nobody, so both sides of a pairing count alike.
import ./devices { MakerId }
import ./features { Combo }
import ./state { State }
import ./tallies { Side, Tallies }
import ./voids { CoupleVoids, VoidTable }

const voids_before_stall = 3

// The partners with which a combo is stalled, and the void tests with them that included it.
pub data Stall { partners: Int = 0, voids: Int = 0 }

// Returns what's stalled for each side of a maker's devices.
pub fn find(state: State, voids: VoidTable, maker: MakerId) -> Map<Side, Map<Combo, Stall>> {
  var stalls = Map<Side, Map<Combo, Stall>>()
  voids.by_pairing.each((pairing, known) => {
    [source, sink] = pairing.sides()
    if known.couple.source.maker != maker and known.couple.sink.maker != maker { return }
    own = if known.couple.source.maker == maker { source } else { sink }
    for combo in stalled_in(state, known) {
      edit stall = stalls.get_or_insert(own, Map()).get_or_insert(combo, Stall {})
      stall.partners += 1
      stall.voids += known.voids.tests_including(combo)
    }
  })

  stalls
}

fn stalled_in(state: State, known: CoupleVoids) -> List<Combo> {
  // The lobby keeps an old firmware's counts until that pairing next has a void test.
  if not (state.is_current(known.couple.source) and state.is_current(known.couple.sink)) {
    return []
  }

  repeated = known.voids.combos_in_at_least(voids_before_stall)
  if repeated.is_empty() { return [] }
  here = Tallies.of(state.results(known.couple.pairing()))
  repeated.filter(combo => here.get(combo).passed == 0 and here.get(combo).failed_alone == 0)
}
