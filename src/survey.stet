// Finds a zone's late start and its idle lines, by watching the steps that `compile` takes.
part of compiler

// A zone's earliest `save` change, even if that leaves the saving at zero.
type FirstSave { at: Instant, amount: Amount }

// What the steps so far show. A line is idle until one of its changes has an effect.
type Survey { first_save: FirstSave?, idle_lines: Set<Int> }

fn Survey.new(rules: [Rule]) -> Survey {
  Survey { first_save: none, idle_lines: Set.of(rules.map(rule => rule.line)) }
}

fn Survey.late_start(self) -> Instant? {
  if @first_save is some(first) and first.amount == 0 { first.at } else { none }
}

fn Survey.first_idle(self, rules: [Rule]) -> Rule? {
  rules.first_where(rule => @idle_lines.has(rule.line))
}

// The late start is looked for first, since the lines that make one aren't idle.
fn Survey.add(edit self, step: Step) {
  if @first_save is none { @first_save = step.save_made() }
  @rule_out(step)
}

// If several changes of a step set the saving, `Clocks.apply` has seen that they agree.
fn Step.save_made(self) -> FirstSave? {
  change = try @changes.first_where(one => one.part is :save)
  FirstSave { at: @at, amount: change.amount }
}

// Takes out the lines that this step shows not to be idle. Each is compared with the clocks before
// the whole step, so two lines that make one change together both count.
fn Survey.rule_out(edit self, step: Step) {
  claim @first_save == old @first_save
  claim every line: Int {
    @idle_lines.has(line)
      == ((old @idle_lines).has(line) and not any change in step.changes {
        change.line == line and change.matters(step.at, step.before, @late_start())
      })
  }

  if @idle_lines.is_empty() { return }  // Most zones get here in their first year.
  late_start = @late_start()
  for change in step.changes {
    was = if change.part is :base { step.before.base } else { step.before.save }
    is_late_start = change.part is :save and late_start == step.at
    if is_late_start or change.year <= max_year and change.amount != was {
      @idle_lines.swap_remove(change.line)
    }
  }
}
