// What happens with every change to the State, and the rules that it has to follow.
part of state

pub State is saved_state.Stored {
  fn add_to_change(_before: State, edit after: State, edit _tx: saved_state.Tx) {
    after.revision += 1
  }

  // This runs after every change, and nothing is saved if a rule is broken.
  fn rules(before: State, after: State, edit tx: saved_state.Tx) {
    stays_at_counter = after.all_edits(before, (was, now) => match (was.place, now.place) {
      (:called(first, _), :called(second, _)) => first == second
      else => true
    })

    kept_stays_at_counter =
      tx.keeps_rule("a number that's at one counter isn't called to another", stays_at_counter)
    proved require kept_stays_at_counter

    goes_in_order = after.all_edits(before, (was, now) => {
      now.route == was.route
        or (was.place is :called(_, _) and now.place is :waiting and now.route == was.route[1..])
    })

    kept_goes_in_order =
      tx.keeps_rule("a visitor moves on by one desk, and only from a counter", goes_in_order)
    proved require kept_goes_in_order

    keeps_counts = after.all_edits(before, (was, now) => {
      was.overtakes.all((desk, count) => now.overtakes_at(desk) >= count)
    })

    kept_keeps_counts = tx.keeps_rule("an overtaking is never forgotten", keeps_counts)
    proved require kept_keeps_counts

    lane_changes_alone = after.visitors.all_changes(before.visitors, (number, old_row, new_row) => {
      match (old_row, new_row) {
        (some(was), some(now)) if now.is_priority != was.is_priority => now.place == was.place
          and now.route == was.route
          and after.visitors.all_changes(before.visitors, (other, _, _) => other == number)
        else => true
      }
    })

    kept_lane_changes_alone =
      tx.keeps_rule("a lane changes in a change of its own, which moves nobody", lane_changes_alone)
    proved require kept_lane_changes_alone

    numbers_are_new = after.next_number >= before.next_number
      and after.visitors.all_changes(before.visitors, (number, was, _) => {
        was is not none or before.next_number <= number < after.next_number
      })

    kept_numbers_are_new = tx.keeps_rule("a number is never given twice", numbers_are_new)
    proved require kept_numbers_are_new

    leaves_alone = after.visitors.all_changes(before.visitors, (number, was, now) => {
      match (was, now) {
        (some(visitor), none) if after.nights != before.nights => has_lapsed(visitor, before.nights)
        (some(_), none) =>
          after.visitors.all_changes(before.visitors, (other, _, _) => other == number)
        else => true
      }
    })

    kept_leaves_alone =
      tx.keeps_rule("a number leaves in a change of its own, or lapses at night", leaves_alone)
    proved require kept_leaves_alone

    calls_are_fair = after.visitors.all_changes(before.visitors, (number, was, now) => {
      is_new_call = now?.place is some(:called(_, _)) and was?.place is not some(:called(_, _))
      not is_new_call or is_fair_call(before, after, number)
    })

    tx.guard_rule("only priority visitors overtake, and each time is counted", calls_are_fair)
    tx.guard_rule("an overtaking is counted only if it happened", counts_are_true(before, after))
  }
}

// Tests each visitor who is in both states, and has changed.
fn State.all_edits(self, before: State, rule: fn(Visitor, Visitor) -> Bool) -> Bool {
  @visitors.all_changes(before.visitors, (_, old_row, new_row) => match (old_row, new_row) {
    (some(was), some(now)) => rule(was, now)
    else => true
  })
}

// This doesn't use `nights_kept` or the index of those who may lapse, so that a slip in either
// can't be in the rule too.
fn has_lapsed(visitor: Visitor, nights: NightCount) -> Bool {
  visitor.place is :away(:missed_call | :overnight, since) and nights - since >= 30
}

// This doesn't use line.stet, so that a slip there can't be in the rule too.
fn is_fair_call(before: State, after: State, number: Number) -> Bool {
  called = before.visitors.get(number) else return false
  desk = called.desk()
  seniors = before.visitors.all_with_key(it => it.line, desk).before(number).to_list()
  called.place is :waiting and seniors.all(((senior_number, senior)) => {
    called.is_priority
      and not senior.is_priority
      and after.visitors.get(senior_number) is some(now)
      and now.overtakes_at(desk) == senior.overtakes_at(desk) + 1
  })
}

// Whether each count that has changed went up by one, for someone who waits behind a new call.
fn counts_are_true(before: State, after: State) -> Bool {
  at_counters = after.visitors.all_by(it => it.counter).to_list()
  new_calls =
    at_counters.filter(((number, _)) => before.visitors.get(number)?.place is some(:waiting))
  after.visitors.all_changes(before.visitors, (number, was, new_row) => {
    now = new_row else return true
    now.overtakes.all((desk, count) => {
      is_passed = now.place is :waiting
        and now.desk() == desk
        and new_calls.any(((later, called)) => later > number and called.desk() == desk)
      count <= (was?.overtakes_at(desk) else 0) + if is_passed { 1 } else { 0 }
    })
  })
}

// All that the proved rules need to know about a change.
pub spec fn State.follows(self, before: State) -> Bool {
  @next_number >= before.next_number and every number: Number {
    match (before.visitors.row(number), @visitors.row(number)) {
      (some(was), some(now)) => is_fair_edit(was, now)
        and if now.is_priority != was.is_priority {
          now.place == was.place
            and now.route == was.route
            and @visitors.differs_only_at(before.visitors, number)
        }
      (none, some(_)) => before.next_number <= number < @next_number
      (some(was), none) if @nights != before.nights => has_lapsed(was, before.nights)
      (some(_), none) => @visitors.differs_only_at(before.visitors, number)
      (none, none) => true
    }
  }
}

spec fn is_fair_edit(was: Visitor, now: Visitor) -> Bool {
  (if was.place is :called(first, _) and now.place is :called(second, _) { first == second })
    and (now.route == was.route
      or (was.place is :called(_, _) and now.place is :waiting and now.route == was.route[1..]))
    and every desk, count in was.overtakes { now.overtakes_at(desk) >= count }
}
