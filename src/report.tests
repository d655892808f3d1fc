import ./layout { Layout }
import ./note { note_text }
import ./plan { Entry }

fn plan_without(omission: Omission, top: Entry) -> Plan {
  layout = Layout { trench: ["t"], shelf: "_borrowed" }
  Plan { layout, entries: [top], held_back: [], omissions: [omission] }
}

test "the note gives the report's reason, unless that has an absolute path" (
  reason: Reason,
  top: Entry,
) {
  plan = plan_without(Omission { source: ["t", "a"], reason }, top)
  is_same = note_text(plan, []).lines()[1] == outcome(plan, [], none, "out/t").lines()[0]
  expect is_same == (reason is not :dead_end(_) | :beyond(_))
}
