// The varieties that are entered in a trial. The breeder can change them until the harvest starts.
import calls
import icons { Icon }
import extra/data_table
import widgets/dialog
import ../../src/model/plan { Variety }
import ../../src/trials
import ../../src/varieties { ListedVariety }
import ./trial_frame { TrialFrame }
import ./variety_dialogs { EditVarietyDialog, NewVarietyDialog, StandardDialog }

const columns = [
  data_table.column("details.name", "Variety"),
  data_table.column("student", "Student"),
  data_table.column("details.remark", "Notes", sortable: false, cell_class: "wrap"),
  data_table.column("plot_count", "Plots"),
  data_table.actions_column("Change", width: 104),
]

view VarietiesScreen(id: Text) at "/trials/{id}/varieties" in TrialFrame {
  live summary = await Server.trials.one(id)
  live listed = await Server.varieties.list(id)
  live may_change = @summary.may_manage and @summary.stage is :planning
  var query = data_table.Query { page_size: 100 }
  live table = data_table.table(
    @listed.varieties,
    it => "{it.id}",
    columns,
    @query,
    default_sort: "details.name",
    on.query: @query = value,
  )
  var is_adding = false
  var is_renaming = false

  <div class="row">
    <p>"The one to beat is " <strong>{@listed.standard}</strong> "."</p>
    if @may_change {
      <button class="ghost small" on.click={@is_renaming = true}>"Change the standard"</button>
      <button class="end" on.click={@is_adding = true}>
        <Icon name={icons.plus}/>"Add varieties"
      </button>
    }
  </div>
  <data_table.Table
    table={@table}
    label="Varieties"
    empty="No new varieties have been entered yet."
  >
    view cell(entered, field) {
      match field {
        "actions" => if @may_change { <VarietyButtons trial_id={id} entered={entered}/> }
        else => "{@table.cell_text(entered, field)}"
      }
    }
  </data_table.Table>
  if @is_adding {
    <NewVarietyDialog trial_id={id} on.close={@is_adding = false}/>
  }
  if @is_renaming {
    <StandardDialog trial_id={id} name={@listed.standard} on.close={@is_renaming = false}/>
  }
}

view VarietyButtons(trial_id: Text, entered: ListedVariety) {
  live name = entered.details.name
  live decision = calls.deciding_on(Variety { id: entered.id, details: entered.details })
  var is_editing = false

  // On a phone the table pulls its cell's own buttons together, so these have a box.
  <div class="variety-buttons">
    <button class="ghost icon small" aria-label="Edit {@name}" on.click={@is_editing = true}>
      <Icon name={icons.pencil}/>
    </button>
    <button
      class="ghost icon small"
      aria-label="Remove {@name}"
      on.click={
        if await dialog.confirm("Remove {@name}?", accept: "Remove", is_destructive: true) {
          await Server.varieties.remove(trial_id, @decision.seen)
        }
      }
    >
      <Icon name={icons.trash_2}/>
    </button>
  </div>
  if @is_editing {
    <EditVarietyDialog trial_id={trial_id} entered={entered} on.close={@is_editing = false}/>
  }
}
