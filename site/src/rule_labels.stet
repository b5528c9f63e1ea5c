// The labels that say where an item has to come.
import ../../share/isolating { isolated }
import ../../share/items { Item, has_rules }

pub view RuleLabels(item: Item, agenda: List<Item>) {
  if has_rules(item) {
    <span class="rule-labels">
      if item.part is not :main { <span class="badge primary">{item.part.label}</span> }
      for earlier in agenda if item.comes_after.has(earlier.id) {
        <span class="badge">"After {isolated(earlier.title)}"</span>
      }
    </span>
  }
}
