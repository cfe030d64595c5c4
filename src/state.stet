// The saved data, and the rules that every change to it has to follow.
part firmware, proofs/register, proofs/state

import server/saved_state
import server/store
import ./couples { Couple, Pairing }
import ./devices { Abilities, Device, DeviceId, MakerId, Name }
import ./features { Catalog, FeatureSet }
import ./planner { Evidence }
import ./refusal { Refusal }
import ./results { Result, stand_ins, TestNumber }
import ./retests { Builds, Retest }
import ./tallies { Side, Tallies }

// A device is never removed, so without a quota one maker could grow the saved data for ever.
const max_devices_per_maker = 64

data Maker { id: MakerId }
data Alias { number: Int }
pub data PastFirmware { build: Int, version: Name }

// `past` has the device's earlier firmware on which a retest's failure happened.
pub data Registration { id: DeviceId, firmware: Name, past: List<PastFirmware> = [] }

// A pairing's results on both devices' current firmware, oldest first.
pub data History { results: List<Result> = [] }

// A pairing's retests, of which no two have the same features.
pub data Retests { all: List<Retest> = [] }

data RetestIndexes { device: store.Index<DeviceId> }

RetestIndexes is store.Indexes<Pairing, Retests> {
  fn add_keys(edit self, pairing: Pairing, _row: Retests) {
    @device.add(pairing.source)
    @device.add(pairing.sink)
  }
}

pub type State {
  pub catalog: Catalog = Catalog {},
  pub readonly devices: store.Table<DeviceId, Device> = store.Table(),
  pub readonly histories: store.Table<Pairing, History> = store.Table(),
  pub readonly last_test: TestNumber = TestNumber(0),
  retests: RetestTable = store.Table(),

  // Each side's tallies over all of its pairings. They're worked out from `histories`.
  side_tallies: SideTallies = store.Table(),

  // Each maker numbers other makers' devices in the order that it met them, so one maker's numbers
  // mean nothing to another.
  aliases: store.Table<(MakerId, DeviceId), Alias> = store.Table(),

  // These two hold all the names. Only `registrations_of` gives any out.
  makers: store.Table<Text, Maker> = store.Table(),
  registrations: store.Table<(MakerId, Name), Registration> = store.Table(),
}

pub State is store.Tables

// Loops that edit these tables are given no others, so that a proof can tell that they read no
// names.
type Devices = store.Table<DeviceId, Device>
type Histories = store.Table<Pairing, History>
type RetestTable = store.Table<Pairing, Retests, store.InMemory, RetestIndexes>
type SideTallies = store.Table<(DeviceId, Text), Frozen<Tallies>, store.Unsaved>

pub const database = saved_state.Database<State>.new()

pub fn State.new() -> State { State {} }

// Makers and devices are filed correctly. `rules` proves that every change keeps this true.
pub spec fn State.is_valid(self) -> Bool { @are_makers_distinct() and @are_devices_filed() }

// No two makers share an id, and the next id is free.
spec fn State.are_makers_distinct(self) -> Bool {
  every name: Text {
    if @makers.row(name) is some(maker) {
      Int(maker.id) <= @makers.count_in(:all)
        and every other: Text { other == name or @makers.row(other)?.id != maker.id }
    }
  }
}

// Each of a maker's names leads to a device of that maker's, which no other name leads to.
spec fn State.are_devices_filed(self) -> Bool {
  every key: (MakerId, Name) {
    if @registrations.row(key) is some(known) {
      @devices.row(known.id) is some(device)
        and device.id == known.id
        and device.maker == key.0
        and every other: (MakerId, Name) {
          other == key or @registrations.row(other)?.id != known.id
        }
    }
  }
}

pub proof fn new_state_is_valid() { claim State.new().is_valid() }

pub State is saved_state.Stored {
  // This runs after every change, and nothing is saved if a rule is broken.
  fn rules(before: State, after: State, edit tx: saved_state.Tx) {
    are_allowed = after.histories.all_changes(before.histories, (pairing, _, history) => {
      history?.results.all(saved => after.allows(pairing, saved)) else true
    })

    tx.guard_rule("a result is across makers, in opposite roles, on shared features", are_allowed)

    are_kept = after.histories.all_changes(before.histories, (pairing, earlier, later) => {
      is_reflashed = [pairing.source, pairing.sink].any(id => {
        after.devices.get(id)?.build != before.devices.get(id)?.build
      })

      is_reflashed or begins_with(later else History {}, earlier else History {})
    })

    tx.guard_rule("only new firmware changes or removes a device's results", are_kept)

    if not tx.skips_proof {
      proved require if before.is_valid() { after.is_valid() }

      // A maker keeps its id, so all of its devices have the same one.
      proved require every name: Text {
        before.makers.row(name) is none or after.makers.row(name) == before.makers.row(name)
      }
    }
  }
}

fn State.allows(self, pairing: Pairing, saved: Result) -> Bool {
  source = @devices.get(pairing.source) else return false
  sink = @devices.get(pairing.sink) else return false
  source.maker != sink.maker
    and source.abilities.roles.has(:source)
    and sink.abilities.roles.has(:sink)
    and saved.features.is_within(source.abilities.features)
    and saved.features.is_within(sink.abilities.features)
}

fn begins_with(later: History, earlier: History) -> Bool {
  later.results.first_items(earlier.results.size) == earlier.results
}

// ## Devices

pub fn State.device(self, id: DeviceId) -> Device {
  @devices.get(id) else panic("a device is never removed")
}

// Returns false if the device has had new firmware since this copy of it was made.
pub fn State.is_current(self, device: Device) -> Bool { @device(device.id).build == device.build }

// Records that a device has dialed in, whether it's new, unchanged or has new firmware.
pub fn State.register(
  edit self,
  maker_name: Str,
  name: Name,
  firmware: Name,
  abilities: Abilities,
) -> Device fails Refusal {
  spec owner = (old self).id_for_maker(maker_name)
  spec was = (old @registrations).row((owner, name))
  spec reflashed = if was?.firmware == firmware { none } else { was?.id }

  // The device is the named maker's, and is saved as it was declared. No other names change.
  claim @makers.row(maker_name)?.id == owner
  claim if succeeds { result.abilities == abilities }
  claim if succeeds and (old self).is_valid() { @has_filed(result, (owner, name), firmware) }
  claim @has_same_names_except(old self, maker_name, (owner, name))

  // It's refused only for these two reasons, and each depends on just that maker's devices.
  claim match was {
    some(saved) if reflashed is none and (old @devices).row(saved.id)?.abilities != abilities =>
      fails :same_firmware
    none if (old @registrations).count_in(:under(owner)) >= promised_quota =>
      fails :too_many_devices
    else => succeeds
  }

  // Only new firmware clears results, or moves a device to a build that refuses its late ones.
  claim @has_cleared_just(reflashed, old self) and @has_new_build_for_just(reflashed, old self)

  // Two claims describe `past`. This one rules out the harm, a `was=` with the wrong version.
  claim if succeeds { @keeps_only_own_versions((owner, name), firmware, old self) }

  // Keeping none would meet that. So this one says which are kept, going only by the retests, which
  // hold no names. It has to trust `failed_builds`, which the first doesn't.
  claim if was is some(saved) {
    @keeps_versions_in(failed_builds(@retests, saved.id), (owner, name), firmware, old self)
  }

  maker = @find_or_add_maker(maker_name)
  known =
    @registrations.get((maker, name)) else return @add_device(maker, name, firmware, abilities)

  if known.firmware != firmware {
    return @change_firmware((maker, name), known, firmware, abilities)
  }

  device = @device(known.id)
  if device.abilities != abilities { fail Refusal.same_firmware }
  device
}

fn State.find_or_add_maker(edit self, name: Str) -> MakerId {
  if @find_maker(name) is some(id) { return id }
  id = MakerId(@makers.size() + 1)
  @makers.insert(name, Maker { id })
  id
}

fn State.add_device(
  edit self,
  maker: MakerId,
  name: Name,
  firmware: Name,
  abilities: Abilities,
) -> Device fails Refusal {
  if @registrations.count_under(maker) >= max_devices_per_maker { fail Refusal.too_many_devices }
  device = Device { id: DeviceId(@devices.size() + 1), maker, build: 1, abilities }
  @devices.insert(device.id, device)
  @registrations.insert((maker, name), Registration { id: device.id, firmware })
  device
}

// ## Names

pub fn State.find_maker(self, name: Str) -> MakerId? { @makers.get(name)?.id }

// Returns a maker's own devices, in the order of their names.
pub fn State.registrations_of(self, maker: MakerId) -> List<(Name, Registration)> {
  claim every each in result { @registrations.row((maker, each.0)) == each.1 }
  claim result.size == @registrations.count_in(:under(maker))
  claim every name: Name {
    if @registrations.row((maker, name)) is some(known) { result.has((name, known)) }
  }

  claim result.strictly_sorted((a, b) => a.0 < b.0)

  rows = @registrations.all().under(maker).to_list()
  spec keys = rows.map(row => row.0)
  prove every j in 0..keys.size {
    every i in 0..j { keys[i] != keys[j] }
  }

  own = rows.map((((_, name), known)) => (name, known))
  prove every j in 0..own.size {
    every i in 0..j { own[i].0 != own[j].0 }
  }

  prove every name: Name {
    if @registrations.row((maker, name)) is some(known) { own.has((name, known)) }
  }

  own.sorted_by(each => each.0)  // A proof doesn't know the order of a walk over part of a table.
}

// Returns the number by which a maker knows a device that it shares a result with.
pub fn State.alias(self, maker: MakerId, partner: DeviceId) -> Int {
  @aliases.get((maker, partner))?.number else panic("`record` gives each partner an alias")
}

fn State.introduce(edit self, maker: MakerId, partner: DeviceId) {
  if @aliases.has((maker, partner)) { return }
  @aliases.insert((maker, partner), Alias { number: @aliases.count_under(maker) + 1 })
}

// ## Results

pub fn State.results(self, pairing: Pairing) -> List<Result> {
  @histories.get(pairing)?.results else []
}

// Saves the result of a test. Returns false, and saves nothing, if either device has had new
// firmware since the test began.
pub fn State.record(edit self, couple: Couple, new_result: Result) -> Bool {
  claim result == every device in [couple.source, couple.sink] {
    (old @devices).row(device.id)?.build == device.build
  }

  claim every pairing: Pairing {
    @results(pairing)
      == if result and pairing == couple.pairing() {
        (old self).results(pairing) + [new_result]
      } else {
        (old self).results(pairing)
      }
  }

  if not (@is_current(couple.source) and @is_current(couple.sink)) { return false }

  pairing = couple.pairing()
  earlier = @results(pairing)
  edit_tallies(edit @side_tallies, pairing, tallies => tallies.add(new_result, earlier))
  @histories.put(pairing, History { results: earlier + [new_result] })
  @introduce(couple.source.maker, couple.sink.id)
  @introduce(couple.sink.maker, couple.source.id)
  @last_test = max(@last_test, new_result.number)
  true
}

// ## Retests

pub fn State.retests_of(self, pairing: Pairing) -> List<Retest> {
  @retests.get(pairing)?.all else []
}

// They're in the order of their failures.
pub fn State.open_retests(self, pairing: Pairing) -> List<Retest> {
  row = @retests.get(pairing) else return []
  results = @results(pairing)
  row.all.filter(retest => retest.is_open(results)).sorted_by(retest => retest.failure)
}

// Returns the device's pairings, in either role, that have a retest.
pub fn State.retested_pairings(self, id: DeviceId) -> List<Pairing> {
  @retests.all_with_key(it => it.device, id).keys()
}

// Opens the retest of one of a maker's current failures, and returns its pairing.
pub fn State.open_retest(edit self, maker_name: Str, number: TestNumber) -> Pairing fails Refusal {
  // It changes no result, nor anything else but retests.
  claim identical(self, State { ..old self, retests: @retests })

  // It's accepted only for a current failure that one of this maker's devices had.
  claim if succeeds {
    @makers.row(maker_name) is some(owner)
      and [result.source, result.sink].any(id => @devices.row(id)?.maker == owner.id)
      and @results(result).any(each => each.number == number and not each.has_passed())
  }

  // No result that's already saved can close a new retest.
  claim every pairing: Pairing {
    every retest in @retests_of(pairing) {
      (old self).retests_of(pairing).has(retest) or retest.results_before == @results(pairing).size
    }
  }

  maker = @find_maker(maker_name) else fail Refusal.no_such_failure
  (pairing, failure) = @find_failure(maker, number) else fail Refusal.no_such_failure
  var all = @retests_of(pairing)
  retests.open(edit all, failure, @results(pairing))
  if all != @retests_of(pairing) { @retests.put(pairing, Retests { all }) }
  pairing
}

fn State.find_failure(self, maker: MakerId, number: TestNumber) -> (Pairing, Result)? {
  for pairing in @histories.all().keys() {
    if @device(pairing.source).maker != maker and @device(pairing.sink).maker != maker { continue }
    found = @results(pairing).first_where(each => each.number == number and not each.has_passed())
    if found is some(failure) { return (pairing, failure) }
  }

  none
}

// ## Tallies

pub fn State.tallies(self, side: Side) -> Frozen<Tallies> {
  @side_tallies.get((side.device, side.role.name)) else Frozen.of(Tallies.of([]))
}

pub fn State.evidence(self, pairing: Pairing) -> Evidence {
  [source, sink] = pairing.sides()
  Evidence {
    pairing: Tallies.of(@results(pairing)),
    source: @tallies(source),
    sink: @tallies(sink),
  }
}

// The tallies aren't saved, so call this once the store is open.
pub fn State.recount(edit self) { count_all(@histories, edit @side_tallies) }

fn count_all(histories: Histories, edit side_tallies: SideTallies) {
  side_tallies.clear()
  for row in histories.all() {
    edit_tallies(edit side_tallies, row.key(), tallies => tallies.add_pairing(row.value().results))
  }
}

fn edit_tallies(edit side_tallies: SideTallies, pairing: Pairing, make_edit: fn(edit Tallies)) {
  for side in pairing.sides() {
    key: (DeviceId, Text) = (side.device, side.role.name)
    if not side_tallies.has(key) { side_tallies.insert(key, Frozen.of(Tallies.of([]))) }
    _ = side_tallies.update(key, row => row.edit_value(tallies => make_edit(edit tallies)))
  }
}
