// One visitor's way through the office.
import server/store
import ./terms { Name, Route }

pub type Visitor {
  pub readonly service: Name,
  pub readonly is_priority: Bool,
  pub readonly route: Route,  // The desks that are left, starting with the one they're at.
}

pub Visitor is store.Row

pub fn Visitor.new(service: Name, route: Route, is_priority: Bool) -> Visitor {
  Visitor { service, is_priority, route }
}
