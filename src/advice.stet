// Words the advice on what to change when no order works, or none meets a request.
import ./concert { Condition }
import ./layout { name_list, paragraph }
import ./plan { Plan }
import ./recasting { Overlap }
import ./remedies {
  DeadEnd, Recasting, Shift, Waiver, are_waivers, is_nearest_shift, is_right_recasting,
}

// The conditions are the rules, and the request if there is one.
pub fn write(plan: Plan, request: Condition?, indent: Size) -> Text {
  spec stuck = DeadEnd.of(plan.concert, request)

  // Each part is worded once, and is the right one for this concert and request.
  claim recasting_text.calls.size == 1
    and waivers_text.calls.size == 1
    and shift_text.calls.size == 1
  claim before recasting_text(named, found, _) {
    identical(named, plan) and is_right_recasting(stuck, found)
  }

  claim before waivers_text(named, waivers, _) {
    identical(named, plan) and are_waivers(stuck.concert, 0, plan.concert.rules.size, waivers)
  }

  claim before shift_text(shift, _) { is_nearest_shift(stuck.concert, shift) }

  dead_end = DeadEnd.of(plan.concert, request)
  recasting_text(plan, dead_end.recasting(), indent)
    + waivers_text(plan, dead_end.waivers(), indent)
    + shift_text(remedies.nearest_shift(dead_end.concert), indent)
}

fn recasting_text(plan: Plan, found: Recasting, indent: Size) -> Text {
  match found {
    :clear(overlaps) => {
      clashes = overlaps.sum(overlap => overlap.dancers.size).with_noun("clash", "clashes")
      paragraph("Recasting would have to clear {clashes}:", indent)
        + overlaps.map(overlap => overlap_text(plan, overlap, indent + 2)).join("")
    }
    :hopeless([]) => paragraph("Recasting can't help.", indent)
    :hopeless(rules) => paragraph("Recasting can't help, because of:", indent)
      + rules.map(rule => paragraph("rule: {plan.rules[rule].sentence}", indent + 2)).join("")
  }
}

fn overlap_text(plan: Plan, overlap: Overlap, indent: Size) -> Text {
  pieces = plan.concert.pieces
  names = overlap.dancers.map(key => plan.dancers.get(key) else panic("every dancer has a name"))
  name_list("{pieces[overlap.first].title} and {pieces[overlap.second].title}", names, indent)
}

fn waivers_text(plan: Plan, waivers: [Waiver], indent: Size) -> Text {
  var text = ""
  for waiver in waivers {
    sentence = plan.rules[waiver.rule].sentence
    text += paragraph("Without the rule \"{sentence}\": {waiver.orders.with_noun("order")}", indent)
  }

  text
}

fn shift_text(shift: Shift?, indent: Size) -> Text {
  some(found) = shift else return ""
  paragraph(
    "With the intermission after slot {found.after}: {found.orders.with_noun("order")}",
    indent,
  )
}
