// The office file, which describes the desks and the services.
import json { Json }
import ./rejection { Rejection }
import ./terms { Name, Route }

pub type Minutes = Int where 1 <= it <= 240

// `minutes` is how long a counter usually takes over one visitor.
pub data Desk { minutes: Minutes }

pub data Office { desks: Map<Name, Desk>, services: Map<Name, Route> }
  where services.all((_, route) => route.all(desk => desks.has(desk))),
    "a service goes to a desk that isn't among the desks"

pub Office is Json

pub fn Office.route(self, service: Name) -> Route {
  @services.get(service) else fail Rejection.no_such_service
}
