// Decides which requests are granted, and works out what each costs. A request is named by its
// position in the list, and an earlier one wins when two can't both be met.
import ./concert { Concert, Condition }
import ./orders

pub type Verdict =
  | granted
  | impossible                  // It leaves no order, even alone.
  | blocked(rivals: List<Int>)  // It leaves no order together with these granted requests.

pub data Outcome { orders_alone: Int, verdict: Verdict }

pub data Ruling { outcomes: List<Outcome>, granted: List<Int> }

pub fn decide(concert: Concert, wishes: [Condition]) -> Ruling {
  var outcomes = List<Outcome>(), granted = List<Int>()
  for request in 0..wishes.size {
    outcome = judge(concert, wishes, granted, request)
    if outcome.verdict is :granted { granted.push(request) }
    outcomes.push(outcome)
  }

  Ruling { outcomes, granted }
}

fn judge(concert: Concert, wishes: [Condition], granted: [Int], request: Int) -> Outcome {
  orders_alone = count_meeting(concert, wishes, [request])
  verdict: Verdict = if orders_alone == 0 {
    :impossible
  } else if count_meeting(concert, wishes, granted + [request]) > 0 {
    :granted
  } else {
    :blocked(find_rivals(concert, wishes, granted, request))
  }

  Outcome { orders_alone, verdict }
}

// Returns some granted requests that together block this one, and of which none can be left out.
// Each round searches for the shortest run of suspects that's enough, whose last must be a rival.
fn find_rivals(concert: Concert, wishes: [Condition], granted: [Int], request: Int) -> List<Int> {
  var conflict: List<Int> = [request], suspects = granted.size
  while count_meeting(concert, wishes, conflict) > 0 {
    lengths = List.filled_by(suspects - 1, index => index + 1)
    suspects = lengths.partition_point(length => {
      count_meeting(concert, wishes, granted[..length] + conflict[..]) > 0
    })

    conflict.insert(0, granted[suspects])
  }

  copy conflict[..conflict.size - 1]
}

// Returns the concert with the chosen requests as rules.
pub fn meeting(concert: Concert, wishes: [Condition], chosen: [Int]) -> Concert {
  concert.with_rules(chosen.map(request => wishes[request]))
}

fn count_meeting(concert: Concert, wishes: [Condition], chosen: [Int]) -> Int {
  orders.count(meeting(concert, wishes, chosen))
}

// Returns how many orders there would be if this request were withdrawn, and the other granted
// ones stayed.
pub fn count_without(concert: Concert, wishes: [Condition], granted: [Int], request: Int) -> Int {
  count_meeting(concert, wishes, granted.filter(other => other != request))
}
