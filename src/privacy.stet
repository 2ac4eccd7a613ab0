// Proves that what the public is shown doesn't depend on which paper anyone is missing. Nothing
// calls this code.
import ./board { Board }
import ./commands
import ./office { Instant, Office }
import ./protocol { Command, View }
import ./state { State }
import ./terms { Counter, Number, Paper }
import ./visitor { Visitor }

// Whether two queues differ in nothing but which papers are missing.
spec fn differ_only_in_papers(a: State, b: State) -> Bool {
  a.revision == b.revision
    and a.latest_date == b.latest_date
    and a.clock_date == b.clock_date
    and a.nights == b.nights
    and a.next_number == b.next_number
    and identical(a.counters, b.counters)
    and identical(a.paces, b.paces)
    and every number: Number {
      identical(a.visitors.row(number), b.visitors.row(number))
        or (a.visitors.row(number) is some(one)
          and b.visitors.row(number) is some(other)
          and differ_only_in_paper(one, other))
    }
}

spec fn differ_only_in_paper(a: Visitor, b: Visitor) -> Bool {
  a.has_standing_of(b)
    and a.place is :away(:missing_paper(_), since)
    and b.place is :away(:missing_paper(_), other_since)
    and since == other_since
}

// A SENDBACK puts the paper nowhere but in its visitor's place, and is never refused because of it.
pub fn paper_is_kept_in_one_place(
  start: State,
  office: Office,
  counter: Counter,
  number: Number,
  papers: (Paper, Paper),
  now: Instant,
) -> ProofOnly<Bool> fails nothing {
  claim result

  a = outcome(start, office, :send_away(counter, number, :missing_paper(papers.0)), now)
  b = outcome(start, office, :send_away(counter, number, :missing_paper(papers.1)), now)
  proof_only(a.reply == b.reply and differ_only_in_papers(a.state, b.state))
}

data Outcome { reply: Text, state: State }

fn outcome(start: State, office: Office, command: Command, now: Instant) -> Outcome {
  var state = copy start
  reply = commands.run(edit state, office, command, now) catch reason { "ERR {reason.name}" }
  Outcome { reply, state }
}

// Whichever papers are missing, the board and each visitor's line are the same, and so is whether
// there's news to push to someone who has `seen` an earlier board.
pub fn board_hides_papers(
  a: Frozen<State>,
  b: Frozen<State>,
  office: Office,
  now: Moment,
  view: View,
  seen: Board,
) -> ProofOnly<Bool> fails nothing {
  proved require differ_only_in_papers(a, b)
  claim result

  proof same_members_sorted(a.hall_numbers(), b.hall_numbers(), (one, other) => one < other)
  (board_a, board_b) = (Board(a, office, now), Board(b, office, now))
  shows_same = match view {
    :whole_board => board_a.text == board_b.text
    :one_visitor(number) => board_a.line_for(number) == board_b.line_for(number)
  }

  pushes_same = seen.differs_from(board_a, view) == seen.differs_from(board_b, view)
    and board_a.differs_from(seen, view) == board_b.differs_from(seen, view)
  proof_only(shows_same and pushes_same)
}
