// One visitor's way through the office. Other modules can change a Visitor only by these methods.
import time
import server/store
import ./line { max_overtakes, Overtakes, Waiter }
import ./terms { Counter, Name, NightCount, Number, Paper, Route }

pub type Absence = missing_paper(Paper) | missed_call | overnight

// A visitor has just one place, so they can't be at two counters.
pub type Place =
  | waiting
  | called(counter: Counter, since: Moment)
  | away(Absence, since: NightCount)

pub type Visitor {
  pub readonly service: Name,
  pub readonly is_priority: Bool,
  pub readonly route: Route,  // The desks that are left, starting with the one they're at.
  pub readonly place: Place = :waiting,

  // This is never reset, so the limit also holds over two visits to the same desk.
  pub readonly overtakes: Map<Name, Overtakes> = Map(),
}

pub Visitor is store.Row {
  version = 2

  // A saved date may have been wrong, so it can't tell how long someone has been away. Their nights
  // are counted from the upgrade, when the queue's own count is 0.
  fn upgrade(take old: VisitorV1) -> Visitor {
    place: Place = match old.place {
      :waiting => :waiting
      :called(counter, since) => :called(counter, since)
      :away(absence, _) => :away(absence, 0)
    }

    Visitor {
      service: old.service,
      is_priority: old.is_priority,
      route: old.route,
      place,
      overtakes: old.overtakes,
    }
  }
}

pub fn Visitor.new(service: Name, route: Route, is_priority: Bool) -> Visitor {
  Visitor { service, is_priority, route }
}

pub fn Visitor.desk(self) -> Name { @route[0] }

pub fn Visitor.overtakes_at(self, desk: Name) -> Overtakes { @overtakes.get(desk) else 0 }

pub fn Visitor.as_waiter(self, number: Number) -> Waiter {
  Waiter { number, is_priority: @is_priority, overtakes: @overtakes_at(@desk()) }
}

// Whether the two differ in nothing but their place.
pub spec fn Visitor.has_standing_of(self, other: Visitor) -> Bool {
  @is_priority == other.is_priority and @has_progress_of(other)
}

// Whether the two differ in nothing but their place and their lane.
pub spec fn Visitor.has_progress_of(self, other: Visitor) -> Bool {
  @service == other.service and @route == other.route and identical(@overtakes, other.overtakes)
}

// Whether this is `other` after being overtaken once more.
pub spec fn Visitor.is_overtaken_version_of(self, other: Visitor) -> Bool {
  @is_priority == other.is_priority
    and @route == other.route
    and @place == other.place
    and every desk: Name {
      @overtakes_at(desk) == other.overtakes_at(desk) + if desk == @desk() { 1 } else { 0 }
    }
}

pub fn Visitor.count_overtake(edit self) {
  require @overtakes_at(@desk()) < max_overtakes

  @overtakes[@desk()] = @overtakes_at(@desk()) + 1
}

// The counts of overtakings stay, so changing lane and back can't get round the limit.
pub fn Visitor.set_lane(edit self, is_priority: Bool) { @is_priority = is_priority }

pub fn Visitor.call_to(edit self, counter: Counter, now: Moment) {
  require @place is :waiting

  @place = :called(counter, now)
}

pub fn Visitor.step_out(edit self, absence: Absence, since: NightCount) {
  @place = :away(absence, since)
}

// Puts the visitor back in the line of the same desk.
pub fn Visitor.rejoin_line(edit self) { @place = :waiting }

pub fn Visitor.move_to_next_desk(edit self) {
  require @route.size > 1

  @route = copy @route[1..]
  @place = :waiting
}

// ## Visitors as older servers saved them

type PlaceV1 = waiting | called(counter: Counter, since: Moment) | away(Absence, since: time.Date)

data VisitorV1 {
  service: Name,
  is_priority: Bool,
  route: Route,
  place: PlaceV1 = :waiting,
  overtakes: Map<Name, Overtakes> = Map(),
}

pub VisitorV1 is store.Row
