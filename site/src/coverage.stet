// Says which pickings the results cover, and offers the others. One picking needs neither.
import ../../src/results { Results }
import ./words

pub view Coverage(found: Results, is_final: Bool, on.choose: Int) {
  if found.pickings == 1 { return }
  <div class="row coverage">
    <select aria-label="Pickings to count" value={found.up_to} on.change={on.choose(value)}>
      for picking in 1..=found.pickings {
        <option value="{picking}">"Up to picking {picking}"</option>
      }
    </select>
    <p class="muted">
      "These results cover {words.pickings_up_to(found.up_to)}, out of {found.pickings}."
      if not is_final { " They're provisional until the trial closes." }
    </p>
  </div>
}
