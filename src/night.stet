// Simulates the night. Nothing here is left to chance: the town and its habits decide everything.
import ./directions { Directions, Landmark, amend_all, undo_all }
import ./neighbors { Neighbor }
import ./procession { Member, Procession }
import ./rules
import ./streets { Corner, Stride, Walk }
import ./town { Alley, Town }

// Times are minutes after ten in the evening.
pub const midnight = 2 * 60
pub const dawn = 8 * 60
pub const last_song_minutes = 5
const last_call = dawn - last_song_minutes

// When the band sets out from the cantina.
pub type Start = Int where 0 <= it < midnight

pub const serenade_minutes = 22  // This covers the song, the tears and the search for slippers.
const amendment_minutes = 2
pub const block_minutes = 2
const jam_minutes = 7
const slowest_block = block_minutes + jam_minutes
const town_span = streets.column_count + streets.row_count - 2  // In blocks, corner to corner.

pub const alley_capacity = 11  // Any more people than this jam an alley.
pub const earshot = 2  // At midnight, the sweetheart hears the band from this many blocks away.

// A jam wakes whoever is still in bed at either end of the alley. `heads` is how many went in.
pub data Jam { alley: Alley, heads: Int, woken: List<Neighbor> }

// A stride, and the time when it was over.
pub data Step { stride: Stride, minute: Int, jam: Jam? }

// Where a neighbor was when the band began to play under their balcony.
pub type Found = in_bed | in_procession | already_serenaded

pub data Amendment { helper: Neighbor, result: Directions }

// One wrong balcony, and the walk away from it.
pub data Visit {
  corner: Corner,
  arrived: Int,
  departed: Int,
  neighbor: Neighbor,
  found: Found,
  meant: Directions,
  said: Directions,
  // What the guitarrón player passed to the helpers in place of `said`, if he spoke up.
  planted: Directions?,
  amendments: List<Amendment>,
  followed: Directions,
  heads: Int,  // How many set off from here.
  steps: List<Step>,
}

pub type Night {
  pub readonly start: Start = 0,
  pub readonly corner: Corner,
  pub readonly clock: Int = 0,
  pub readonly crowd: Procession = Procession(),
  pub readonly corner_at_midnight: Corner? = none,
  pub readonly opening: List<Step> = [],  // The walk to the first balcony.
  pub readonly visits: List<Visit> = [],
}

// Whether the night so far is one unbroken walk, with every turn of it accounted for.
pub spec fn Night.keeps_the_rules(self, town: Town) -> Bool {
  rules.is_night(town, @start, @opening, @visits, @corner, @clock)
    and @crowd.helpers == rules.serenaded(@visits)
}

// Whether everyone who was woken by a jam on these steps is in the procession.
spec fn has_all_woken(members: [Member], steps: [Step]) -> Bool {
  every step in steps {
    if step.jam is some(jam) {
      every neighbor in jam.woken { is_listed(members, neighbor) }
    }
  }
}

spec fn is_listed(members: [Member], neighbor: Neighbor) -> Bool {
  any member in members { member.person == :neighbor(neighbor) }
}

// Whether everyone who has been sung to or woken by a jam is still in the procession.
pub spec fn Night.has_everyone(self) -> Bool {
  has_all_woken(@crowd.members, @opening) and every visit in @visits {
    is_listed(@crowd.members, visit.neighbor) and has_all_woken(@crowd.members, visit.steps)
  }
}

// Whether the sweetheart is in the procession, if the band was recorded in earshot at midnight.
pub spec fn Night.has_sweetheart_if_heard(self, town: Town) -> Bool {
  if @corner_at_midnight is some(corner) and rules.is_in_earshot(town, corner) {
    any member in @crowd.members { member.person == :sweetheart }
  }
}

// All that's left on the napkin is the avenue, and the leader always takes it from the top.
fn Night.new(town: Town, start: Start) -> Night {
  claim result.start == start
  claim result.clock <= start + town_span * slowest_block and result.crowd.helpers.is_empty()
  claim result.keeps_the_rules(town) and result.has_everyone()
  claim result.has_sweetheart_if_heard(town)

  cantina = town.site_of(:cantina)
  var night = Night { start, corner: cantina, clock: start }
  top = Corner { column: town.address.column, row: 0 }
  steps = night.march(town, streets.shortest_walk(cantina, top))
  night.opening = steps
  night
}

// Lets time pass where the band stands. Nothing wakes the sweetheart but the midnight bells.
fn Night.spend(edit self, town: Town, minutes: Int) {
  claim @clock == (old @clock) + minutes and @corner == old @corner
  claim @crowd.members.starts_with(old @crowd.members)
  claim @crowd.helpers == old @crowd.helpers
  claim if (old self).has_sweetheart_if_heard(town) { @has_sweetheart_if_heard(town) }

  if @clock < midnight <= @clock + minutes {
    @corner_at_midnight = @corner
    if @corner.blocks_to(town.address) <= earshot {
      _ = @crowd.join(Member { person: :sweetheart, minute: midnight, cause: :bells })
    }
  }

  @clock += minutes
}

fn Night.squeeze_through(edit self, town: Town, alley: Alley) -> Jam? {
  claim @clock == (old @clock) + if result is none { 0 } else { jam_minutes }
  claim @crowd.helpers == old @crowd.helpers
  claim @crowd.members.starts_with(old @crowd.members)
  claim if (old self).has_sweetheart_if_heard(town) { @has_sweetheart_if_heard(town) }
  claim if result is some(jam) {
    every neighbor in jam.woken { is_listed(@crowd.members, neighbor) }
  }

  heads = @crowd.heads()
  if heads <= alley_capacity { return none }

  @spend(town, jam_minutes)
  var woken = List<Neighbor>()
  for end in [alley.from, alley.to] {
    if end == town.address { continue }
    neighbor = town.neighbor_at(end)
    if @crowd.join(Member { person: :neighbor(neighbor), minute: @clock, cause: :jam }) {
      woken.push(neighbor)
    }
  }

  Jam { alley, heads, woken }
}

fn Night.march(edit self, town: Town, walk: Walk) -> List<Step> {
  proved require walk.start == @corner
  claim @corner == walk.end and @crowd.helpers == old @crowd.helpers
  claim old @clock <= @clock <= (old @clock) + slowest_block * walk.strides.size
  claim @crowd.members.starts_with(old @crowd.members)
  claim result.size == walk.strides.size
  claim rules.is_walk(result, old @corner, old @clock, @corner, @clock)
  claim has_all_woken(@crowd.members, result)
  claim if (old self).has_sweetheart_if_heard(town) { @has_sweetheart_if_heard(town) }

  var steps = List<Step>()
  for stride in walk.strides {
    var jam: Jam? = none
    if town.alley_between(stride.from, stride.to) is some(alley) {
      jam = @squeeze_through(town, alley)
    }

    @corner = stride.to
    @spend(town, block_minutes)
    steps.push(Step { stride, minute: @clock, jam })
  }

  steps
}

// Everyone knows the right way. They think of it from the landmark nearest their home, or from the
// old bakery if that's their habit, and they try the other way round the block if asked again.
fn right_directions(town: Town, home: Corner, times_asked: Int) -> Directions {
  claim every end: Corner {
    rules.leads_to(result, town.site_of(result.from), end) == (end == town.address)
  }

  claim result.first.abs() + result.second.abs() <= town_span

  nearest = Landmark.all.min_by(landmark => home.blocks_to(town.site_of(landmark)))
    else panic("there are landmarks")
  from: Landmark = if town.neighbor_at(home).habit is :old_bakery { :dentist } else { nearest }
  is_across_first = (home.column + home.row + times_asked) % 2 == 0
  directions.between(from, town.site_of(from), town.address, is_across_first)
}

// What each helper in the line makes of the directions, when their turn comes.
fn pass_down(line: [Neighbor], heard: Directions) -> List<Amendment> {
  claim result.map(each => each.helper) == line
  claim if amend_all(line.map(helper => helper.habit), heard) returns followed {
    rules.is_passed_down(heard, result, followed)
  }

  var amendments = List<Amendment>(), way = heard
  for i, helper in line {
    invariant rules.is_passed_down(heard, amendments, way)
    invariant way == amend_all(line.map(each => each.habit)[..i], heard)

    way = helper.habit.amend(way)
    amendments.push(Amendment { helper, result: way })
  }

  amendments
}

// Whether the guitarrón player lets the directions stand.
type Bassist = keeps_quiet | speaks_up

// Serenades the wrong balcony that the band is under, and follows the directions that it yields.
fn Night.after_visit(self, town: Town, bassist: Bassist) -> Night {
  claim result.start == @start and result.clock > @clock
  claim result.visits.size == @visits.size + 1 and result.visits.starts_with(@visits)
  claim (result.visits[@visits.size].planted is none) == (bassist is :keeps_quiet)
  claim if @keeps_the_rules(town) { result.keeps_the_rules(town) }
  claim if @has_everyone() { result.has_everyone() }
  claim if @has_sweetheart_if_heard(town) { result.has_sweetheart_if_heard(town) }
  claim result.crowd.members.starts_with(@crowd.members)  // Nobody is lost along the way.

  // Whoever the helpers are, the guitarrón player gets the band there, by a short way.
  claim if bassist is :speaks_up { result.corner == town.address }
  claim if bassist is :speaks_up {
    result.clock - @clock
      <= serenade_minutes + amendment_minutes * @crowd.helpers.size + 2 * town_span * slowest_block
  }

  var night = copy self
  corner = night.corner
  arrived = night.clock
  neighbor = town.neighbor_at(corner)
  times_asked = night.visits.count(visit => visit.neighbor == neighbor)
  found: Found = if times_asked > 0 {
    :already_serenaded
  } else if night.crowd.has(:neighbor(neighbor)) {
    :in_procession
  } else {
    :in_bed
  }

  line = night.crowd.helpers.filter(helper => helper != neighbor)
  habits = line.map(helper => helper.habit)
  night.spend(town, serenade_minutes)
  night.crowd.enlist(neighbor, night.clock)
  night.spend(town, amendment_minutes * line.size)

  meant = right_directions(town, corner, times_asked)
  said = neighbor.habit.amend(meant)
  planted: Directions? = match bassist {
    :keeps_quiet => none
    :speaks_up => {
      truth = neighbor.habit.undo(said)
      prove truth == meant by { directions.habits_can_be_seen_through(neighbor.habit, meant) }
      undo_all(habits, truth)
    }
  }

  heard = planted else said
  followed = amend_all(habits, heard)
  amendments = pass_down(line, heard)
  prove if bassist is :speaks_up { followed == meant }

  departed = night.clock
  heads = night.crowd.heads()
  steps = night.march(town, followed.follow(corner, town.site_of(followed.from)))
  visit = Visit {
    corner,
    arrived,
    departed,
    neighbor,
    found,
    meant,
    said,
    planted,
    amendments,
    followed,
    heads,
    steps,
  }

  // The two halves of the rule for one visit. They keep the search for the whole short.
  prove rules.is_conference(town, @crowd.helpers, visit)
  prove rules.is_departure(town, visit, night.corner, night.clock)
  night.visits.push(visit)

  // The rule for the night is stated of the last visit, and all those before it.
  prove night.visits[..night.visits.size - 1] == @visits
  night
}

// Whether the helpers, left to themselves from here on, get the band there in time. It says nothing
// of a visit that panics.
spec fn Night.arrives_unaided(self, town: Town) -> Bool {
  decreases last_call - @clock

  if not rules.is_in_time(@clock) { return false }
  if @corner == town.address { return true }
  if @after_visit(town, :keeps_quiet) returns next { next.arrives_unaided(town) }
}

// The band blunders on until it has the luck to arrive. If that luck wouldn't come in time, the
// guitarrón player speaks up, at the last balcony from which he can still get it there.
pub fn play(town: Town, start: Start = 0) -> Night {
  claim result.start == start
  claim result.corner == town.address and rules.is_in_time(result.clock)
  claim result.keeps_the_rules(town) and result.has_everyone()
  claim result.has_sweetheart_if_heard(town)

  // The guitarrón player only ever speaks up at the last wrong balcony.
  claim every i in 0..result.visits.size - 1 { result.visits[i].planted is none }

  // And he does so just when the song would otherwise be late.
  claim result.visits.all(visit => visit.planted is none)
    == Night(town, start).arrives_unaided(town)
  claim terminates

  var night = Night(town, start)
  var rescued = night.after_visit(town, :speaks_up)
  loop {
    // There's always an ending in hand that gets there in time.
    invariant rescued.corner == town.address and rescued.clock <= last_call
    invariant night.keeps_the_rules(town) and rescued.keeps_the_rules(town)
    invariant night.has_everyone() and rescued.has_everyone()
    invariant night.has_sweetheart_if_heard(town) and rescued.has_sweetheart_if_heard(town)
    invariant every visit in night.visits { visit.planted is none }
    invariant rescued.visits.any(visit => visit.planted is not none)
    invariant night.corner != town.address and night.clock <= last_call
    invariant night.arrives_unaided(town) == Night(town, start).arrives_unaided(town)
    decreases last_call - night.clock

    night = night.after_visit(town, :keeps_quiet)
    if night.clock > last_call { return rescued }
    if night.corner == town.address { return night }

    // Even if this is too late, the helpers' own way may be shorter than the right one.
    steered = night.after_visit(town, :speaks_up)
    if steered.clock <= last_call { rescued = steered }
  }
}

// How the band got there: every error canceled, wrong directions happened to lead to the right
// place, or the guitarrón player spoke up.
pub type Ending = canceled | stumbled | steered

pub fn Night.ending(self) -> Ending {
  last = @visits.last() else panic("the first balcony is always wrong")
  if last.planted is not none {
    :steered
  } else if last.followed == last.meant {
    :canceled
  } else {
    :stumbled
  }
}
