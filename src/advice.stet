// Words the advice on what to change when no order works, or none meets a request.
import ./concert { Condition }
import ./layout { paragraph }
import ./plan { Plan }
import ./remedies { DeadEnd, Shift, Waiver }

// The conditions are the rules, and the request if there is one.
pub fn write(plan: Plan, request: Condition?, indent: Size) -> Text {
  concert = if request is some(wish) { plan.concert.with_rules([wish]) } else { plan.concert }
  dead_end = DeadEnd { concert, rule_count: plan.concert.rules.size }
  waivers_text(plan, dead_end.waivers(), indent)
    + shift_text(remedies.nearest_shift(concert), indent)
}

fn waivers_text(plan: Plan, waivers: [Waiver], indent: Size) -> Text {
  var text = ""
  for waiver in waivers {
    sentence = plan.rule_sentences[waiver.rule]
    text += paragraph("Without the rule \"{sentence}\": {waiver.orders.with_noun("order")}", indent)
  }

  text
}

fn shift_text(shift: Shift?, indent: Size) -> Text {
  some(found) = shift else return ""
  paragraph(
    "With the intermission after slot {found.after}: {found.orders.with_noun("order")}",
    indent,
  )
}
