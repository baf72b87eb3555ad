// How far each plot of the field sheet has got.
import ../../src/sheet { SheetPlot }

pub table Standing | label: Str {
  unweighed        | "To weigh"
  submitted        | "Waiting for approval"
  sent_back        | "Sent back"
  approved         | "Approved"
  lost             | "Lost"
}

pub fn standing_of(plot: SheetPlot) -> Standing {
  if plot.lost_in is not none { return :lost }
  entry = plot.latest else return :unweighed
  match entry.status {
    :submitted => :submitted
    :sent_back(_) => :sent_back
    :approved => if entry.reading is :lost(_) { :lost } else { :approved }
  }
}
