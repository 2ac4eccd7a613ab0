// Carries out the commands of the staff.
import server/rules
import ./office { Instant, Office }
import ./promises
import ./protocol { Command }
import ./rejection { Rejection }
import ./staff { Clerk }
import ./state { database, State }
import ./terms { Number }
import ./visitor { Visitor }

// Returns the reply once the change is on disk. The log says who did what, so that a supervisor can
// see who gave a priority number.
pub fn save(clerk: Clerk, office: Office, command: Command) -> Text {
  // A clerk is told only what this command gave in a change that was saved.
  claim if succeeds {
    any run(_, _, given, _) returned reply { given == command and reply == result }
  }

  // The command goes by this office's clock.
  claim before run(_, _, _, now) { now == office.instant(now.moment) }

  database.change(rules.no_caller(), (state, tx) => {
    reply = run(edit state, office, command, office.instant(tx.now))
    tx.log_after_commit("{clerk.name}: {for_log(command)}: {reply}")
    reply
  })
}

// Leaves out which paper is missing, since that can be personal.
fn for_log(command: Command) -> LogLine {
  if command is :send_away(counter, number, :missing_paper(_)) {
    return "send_away({counter}, {number}, missing_paper)"
  }

  "{command}"
}

// Carries out a command on a draft of the State, and returns the reply.
pub fn run(edit state: State, office: Office, command: Command, now: Instant) -> Text {
  // The change keeps the store's proved rules, and isn't a night.
  claim if succeeds {
    state.follows(old state) and state.nights == old state.nights
  }

  // It keeps every promise.
  claim if succeeds {
    promises.about_progress(old state, office, command, state, result)
  }

  claim if succeeds { promises.about_standing(old state, command, state) }
  claim if succeeds { promises.about_calls(old state, command, state) }
  claim if succeeds { promises.about_breaks(old state, command, now, state) }
  claim if succeeds { promises.about_pace(old state, office, command, now, state) }
  claim if succeeds {
    promises.counts_steps_sat_out(old state, office.desks, command, now, state)
  }

  // A server that refused everything would keep those promises, so these say what it can't refuse.
  claim match command {
    :call(counter) => if succeeds {
      promises.announces(state, counter, result)
    } else {
      not promises.is_waited_for(old state, counter)
        or (promises.is_on_break(old state, counter, now.since_midnight)
          and not promises.is_busy(old state, counter))
    }
    :done(counter, number) | :send_away(counter, number, _) =>
      succeeds == promises.is_at(old state, number, counter)
    :welcome_back(number) => if promises.is_away(old state, number) { succeeds or fails :full }
    :set_lane(number, _) => succeeds == ((old state.visitors).row(number) is not none)
    else => true
  }

  match command {
    :ticket(service, is_priority) => {
      "OK {state.admit(Visitor(service, office.route(service), is_priority))}"
    }
    :open(counter, desk) => {
      if not office.desks.has(desk) { fail Rejection.no_such_desk }
      state.open_counter(counter, desk, office.breaks_left(now))
      "OK"
    }
    :close(counter) => {
      state.close_counter(counter)
      "OK"
    }
    :call(counter) => "OK {state.call(counter, now)}"
    :done(counter, number) => {
      match state.finish_step(counter, number, office.desks, now) {
        some(desk) => "OK next={desk}"
        none => "OK finished"
      }
    }
    :send_away(counter, number, absence) => {
      state.send_away(counter, number, absence, now)
      "OK"
    }
    :welcome_back(number) => "OK next={state.welcome_back(number)}"
    :cancel(number) => {
      state.cancel(number)
      "OK"
    }
    :set_lane(number, is_priority) => {
      state.set_lane(number, is_priority)
      "OK"
    }
    :plan_break(counter, planned) => {
      state.plan_break(counter, planned, now)
      "OK"
    }
    :remove_break(counter, start) => {
      state.remove_break(counter, start, now)
      "OK"
    }
  }
}

// Returns what only staff may see of a visitor.
pub fn show(_clerk: Clerk, number: Number) -> Text {
  visitor = database.state().visitor(number)
  details = "OK service={visitor.service} route={visitor.route.join(",")}"
  if visitor.place is :away(:missing_paper(paper), _) { "{details} paper={paper}" } else { details }
}
