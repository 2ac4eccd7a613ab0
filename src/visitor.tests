import ./state { State }

test "an older server's visitor keeps everything, and their nights away start afresh" (
  old_visitor: VisitorV1,
) {
  visitor = Visitor.upgrade(old_visitor)
  expect visitor.service == old_visitor.service and visitor.route == old_visitor.route
  expect visitor.is_priority == old_visitor.is_priority
  expect visitor.overtakes == old_visitor.overtakes
  expect visitor.place == match old_visitor.place {
    :waiting => :waiting
    :called(counter, since) => :called(counter, since)
    :away(absence, _) => :away(absence, State.new().nights)
  }
}
