// Every picking's entries that wait for the breeder. It names no varieties, so they can't sway a
// decision.
import calls { Seen }
import icons { Icon }
import extra/data_table
import widgets/relative_time { RelativeTime }
import widgets/toasts
import ../../src/review
import ../../src/sheet { EarlierNote }
import ../../src/trials
import ./address { Address }
import ./decisions { Decisions }
import ./flag_badge { FlagBadge }
import ./trial_frame { TrialFrame }
import ./words

const columns = [
  data_table.column("number", "Plot", width: 90),
  data_table.column("picking", "Picking", width: 110),
  data_table.column("reading", "Entry", cell_class: "wrap", has_data: false),
  data_table.column("author", "Entered by", cell_class: "wrap", has_data: false),
  data_table.column("note", "Note", cell_class: "wrap", has_data: false),
  data_table.actions_column("Decide", width: 240),
]

view ReviewScreen(id: Text) at "/trials/{id}/review" in TrialFrame {
  live unsettled = await Server.sheet.unsettled(id)
  live summary = await Server.trials.one(id)
  live waiting = @unsettled.filter(it => it.latest?.status == :submitted)
  live table = data_table.table(
    @waiting,
    it => "{it.picking}.{it.number}",
    columns,
    default_sort: "picking,number",
    selectable: true,
  )

  action approve_ticked() {
    skip if running

    versions = @table.rows_when_selected().map(it => it.version)
    @table.clear_selection()

    // allow(unchecked-edit): These are the plots as they were when each was ticked.
    await Server.review.approve(id, Seen.of(versions))
    toasts.show("Approved {versions.size.with_noun("entry", "entries")}.", kind: :success)
  }

  if @waiting.is_empty() {
    <div class="empty">
      <Icon name={icons.clipboard_check}/>
      <p>"Nothing is waiting for approval. New entries appear here as the assistants make them."</p>
    </div>
    return
  }
  if @summary.may_manage {
    <div class="row">
      <p class="muted">"Varieties aren't named here, so that they can't sway you."</p>
      <button class="end" disabled={@table.selected.is_empty()} on.click={approve_ticked()}>
        <Icon name={icons.check_check}/>"Approve {@table.selected.size} ticked"
      </button>
    </div>
  }
  <data_table.Table table={@table} label="Waiting for approval" class="review in-pane">
    view cell(plot, field) {
      entry = plot.latest else return
      match field {
        "number" => <a href="/trials/{id}/sheet?picking={plot.picking}&plot={plot.number}">
          "{plot.number}"
        </a>
        "picking" => "{plot.picking}"
        "reading" => <span class="reading">
          <strong>"{words.reading(entry.reading)}"</strong><FlagBadge plot={plot}/>
        </span>
        "author" => <span>
          "{entry.author}, " <RelativeTime at={entry.at} is_past={true}/>
          if @summary.may_review { <Address person_id={entry.author_id}/> }
        </span>
        "note" => <Notes latest={entry.note} earlier={plot.earlier_notes}/>
        else => if @summary.may_manage {
          <Decisions trial_id={id} plot={plot} names_picking={@summary.pickings.size > 1}/>
        }
      }
    }
  </data_table.Table>
  if @table.page_count > 1 { <data_table.Footer table={@table}/> }
}

view Notes(latest: Text, earlier: List<EarlierNote>) {
  if latest.is_blank() and earlier.is_empty() { return }
  <div class="notes">
    if not latest.is_blank() { <p>{latest}</p> }
    for i, replaced in earlier key i {
      <p><span class="muted">"{words.earlier(replaced.reading)} "</span>{replaced.note}</p>
    }
  </div>
}
