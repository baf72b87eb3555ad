// How far each plot of the field sheet has got.
import icons { Icon }
import ../../src/sheet { SheetPlot }
import ./words

pub table Standing | label: Str {
  unweighed        | "To weigh"
  submitted        | "Waiting for approval"
  sent_back        | "Sent back"
  approved         | "Approved"
  lost             | "Lost"
}

pub fn standing_of(plot: SheetPlot) -> Standing {
  if plot.lost_in is not none { return :lost }
  entry = plot.latest else return :unweighed
  match entry.status {
    :submitted => :submitted
    :sent_back(_) => :sent_back
    :approved => if entry.reading is :lost(_) { :lost } else { :approved }
  }
}

pub view FlagBadge(plot: SheetPlot) {
  if plot.flag is some(flag) {
    <span class="badge danger flag"><Icon name={icons.triangle_alert}/>{words.flag(flag)}</span>
  }
}
