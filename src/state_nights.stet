// Which changes of date are nights, and what a night does: it clears the hall, and lets numbers
// lapse.
part of state

// How many nights a number outlasts for someone who missed their call, or was still waiting at
// night. One that's waiting for a paper is kept for good.
const nights_kept = 30
const max_lapses_per_night = 10_000  // This keeps the change short. Any others lapse later.

const max_days_shut = 14  // This is longer than the Dashain holidays.

// Whether a night has passed, now that the clock shows this date. A clock that's behind
// `latest_date` is either wrong now or was wrong before. Its midnights count in both cases, but
// it's taken to have been corrected if it leaps ahead or returns to `latest_date`, and that mustn't
// clear the hall.
pub fn State.is_night(self, date: time.Date) -> Bool {
  claim if date >= @latest_date { result == (date != @latest_date) }

  days_passed = date.day_number() - @clock_date.day_number()
  date > @latest_date or (date < @latest_date and 1 <= days_passed <= max_days_shut)
}

// Notes the clock's date. If that makes a night, it closes every counter, and has everyone in the
// hall step out with their seniority.
pub fn State.note_date(edit self, date: time.Date) {
  claim @follows(old self)

  // A night drops only someone who missed a call or a night, and has been away for 30 nights
  // already.
  claim every number: Number {
    if (old @visitors).row(number) is some(was) and @visitors.row(number) is none {
      has_lapsed(was, old @nights) and (old self).is_night(date)
    }
  }

  // However many nights pass, someone who was sent back for a paper isn't forgotten.
  claim every number: Number {
    if (old @visitors).row(number)?.place is some(:away(:missing_paper(_), _)) {
      identical(@visitors.row(number), (old @visitors).row(number))
    }
  }

  // Everyone in the hall keeps their standing, and this is their first night away. Those who were
  // away already are left as they were, so nobody's nights start early.
  claim every number: Number {
    if (old @visitors).row(number) is some(was) and @visitors.row(number) is some(now) {
      if (old self).is_night(date) and (old self).is_in_hall(number) {
        now.has_standing_of(was) and now.place == :away(:overnight, old @nights)
      } else {
        identical(now, was)
      }
    }
  }

  claim @latest_date == if date > old @latest_date { date } else { old @latest_date }
  claim @nights == old @nights + if (old self).is_night(date) { 1 } else { 0 }

  if @is_night(date) {
    if NightCount.of(@nights + 1 - nights_kept) is some(earliest_kept) {
      @drop_lapsed(earliest_kept)
    }

    @clear_hall()
    @counters.clear()
    @paces.clear()
    @nights += 1
  }

  // If `latest_date` went back with the clock, then correcting that would clear the hall.
  if date > @latest_date { @latest_date = date }
  @clock_date = date
}

fn State.drop_lapsed(edit self, earliest_kept: NightCount) {
  claim every number: Number {
    identical(@visitors.row(number), (old @visitors).row(number))
      or (@visitors.row(number) is none and (old self).was_away_before(number, earliest_kept))
  }

  lapsed = @visitors.all_by(it => it.lapsing).before(earliest_kept).keys()
  for number in lapsed.first_items(max_lapses_per_night) {
    // A proof doesn't know how an index orders its keys, so each one is compared here too.
    if @visitors.get(number)?.place is some(:away(_, since)) and since < earliest_kept {
      @visitors.remove(number)
    }
  }
}

spec fn State.was_away_before(self, number: Number, nights: NightCount) -> Bool {
  @visitors.row(number)?.place is some(:away(:missed_call | :overnight, since)) and since < nights
}

fn State.clear_hall(edit self) {
  claim @only_stepped_out(old self)
  claim every number: Number { not @is_in_hall(number) }

  nights = @nights
  numbers = @hall_numbers()
  for at, number in numbers {
    invariant @only_stepped_out(old self)
    invariant every i in 0..at { not @is_in_hall(numbers[i]) }

    @edit_visitor(number, visitor => visitor.step_out(:overnight, nights))
  }
}

spec fn State.only_stepped_out(self, before: State) -> Bool {
  every number: Number {
    match (before.visitors.row(number), @visitors.row(number)) {
      (some(was), some(now)) => identical(now, was)
        or (before.is_in_hall(number)
          and now.has_standing_of(was)
          and now.place == :away(:overnight, before.nights))
      (was, now) => was is none and now is none
    }
  }
}
