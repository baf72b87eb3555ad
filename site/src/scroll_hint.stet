// A phone's scroll bar is hidden, so a long row could seem to end at the edge of the screen.
import icons { Icon }

// This goes under a row, and takes up room only if the row's `places` are wider than the screen.
pub view ScrollHint(plots: Int, places: Int) {
  <div class="scroll-hint" style.--places={places} aria-hidden="true">
    <small class="muted">
      "{plots} plots. Scroll sideways for more" <Icon name={icons.move_horizontal}/>
    </small>
  </div>
}
