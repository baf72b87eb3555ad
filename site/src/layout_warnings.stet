// What a layout leaves out, for the Layout tab and the dialog that starts the harvest.
import ../../src/model/plan { Warnings }
import ./words

// `is_brief` cuts a long list of plots short.
pub view LayoutWarnings(found: Warnings, is_brief: Bool = false) {
  live stranded = if is_brief {
    words.first_numbers(found.stranded)
  } else {
    found.stranded.map(it => "{it}").join(", ")
  }

  if found.stranded.is_empty() and found.unplanted.is_empty() { return }
  <div class="alert warning warnings">
    if not found.stranded.is_empty() {
      <p>"Can't be scored without a standard on both sides: {@stranded}."</p>
    }
    if not found.unplanted.is_empty() { <p>"Not planted yet: {found.unplanted.join(", ")}."</p> }
  </div>
}
