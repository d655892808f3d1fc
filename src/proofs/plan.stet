// What the proofs about a plan need on the way. Nothing here is compiled.
part of plan

// What holds of a plan while its entries are being added.
spec fn Plan.is_sound(self, survey: Survey) -> Bool {
  (every entry in @entries {
    is_right(entry, survey, @layout) and entry.content is not :hard_link(_)
  })
    and every i in 0..@entries.size {
      every j in 0..i { @entries[i].source != @entries[j].source }
    }
}

spec fn Plan.has_shelf_if_needed(self) -> Bool {
  every entry in @entries { holds(@layout.trench, entry.source) or @has([]) }
}

// The top counts as its own parent.
proof fn parent_is_planned(plan: Plan, survey: Survey, entry: Entry) {
  require survey.is_finished(),
    plan.accounts_for_all(survey),
    plan.is_sound(survey),
    plan.has_shelf_if_needed()
  require plan.layout.trench == survey.trench, plan.entries.has(entry)
  claim any folder in plan.entries { is_folder_at(folder, parent_of(entry.at)) }

  above = if entry.source == survey.trench or entry.source.is_empty() {
    survey.trench
  } else {
    parent_of(entry.source)
  }

  prove plan.has(above)
  prove plan.layout.place_of(above) == parent_of(entry.at)
  prove every folder in plan.entries {
    if folder.source == above { folder.content is :folder }
  }
}

proof fn targets_are_planned(plan: Plan, survey: Survey) {
  require survey.is_finished(), plan.accounts_for_all(survey)
  require every entry in plan.entries { is_right(entry, survey, plan.layout) }
  claim plan.links_lead_to_targets(survey)
}

proof fn nothing_held_is_planned(plan: Plan, survey: Survey) {
  require survey.is_finished()
  require every entry in plan.entries { is_right(entry, survey, plan.layout) }
  claim every entry in plan.entries { not survey.held.plainly_has(entry.source, entry.metadata) }
}
