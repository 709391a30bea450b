// Words the lines that open the report, by which the producer can check how the file was read.
import ./concert { Concert }
import ./layout { name_list }
import ./plan { Plan }

pub fn write(plan: Plan) -> Text {
  pieces = plan.concert.pieces
  pause = if plan.concert.intermission is some(after) {
    "an intermission after slot {after}"
  } else {
    "no intermission"
  }

  "{pieces.size.with_noun("piece")}, {plan.dancers.size.with_noun("dancer")} and {pause}.\n"
    + names_to_check(plan)
    + pieces_to_check(plan.concert)
}

// Without a roster, a misspelled dancer counts as someone else, who's often in only one piece.
fn names_to_check(plan: Plan) -> Text {
  if plan.roster.is_empty() {
    pieces = plan.concert.pieces
    in_one_piece = plan.dancers.filter((key, _) => pieces.count(piece => piece.cast.has(key)) == 1)
    name_list("In only one piece (check the spelling)", in_one_piece.values())
  } else {
    in_no_piece = plan.roster.filter((key, _) => not plan.dancers.has(key))
    name_list("On the roster but in no piece", in_no_piece.values())
  }
}

// A piece with no cast may be a film. But a heading or an unfinished line looks the same, and would
// seem to give the dancers on either side time to change.
fn pieces_to_check(concert: Concert) -> Text {
  without_cast = concert.pieces.filter(piece => piece.cast.is_empty())
  without_cast.map(piece => "A piece with no cast: {piece.title}\n").join("")
}
