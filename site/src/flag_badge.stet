// The flag on a weight that may be a slip, in the review and on the field sheet.
import icons { Icon }
import ../../src/sheet { SheetPlot }
import ./words

pub view FlagBadge(plot: SheetPlot) {
  if plot.flag is some(flag) {
    <span class="badge danger flag"><Icon name={icons.triangle_alert}/>{words.flag(flag)}</span>
  }
}
