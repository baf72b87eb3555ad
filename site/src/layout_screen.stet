// Where the breeder plants the rows: pick a variety, and then press the plots to put it in.
import calls { Seen }
import icons { Icon }
import widgets/dialog
import ../../src/layout { PlannedPlot }
import ../../src/model/plan { Seed }
import ../../src/trials
import ../../src/varieties { VarietyList }
import ./colors { Swatch, hue_of }
import ./layout_warnings { LayoutWarnings }
import ./scroll_hint { ScrollHint }
import ./shuffle_dialog { ShuffleDialog }
import ./trial_frame { TrialFrame }

type Tool = plant(Seed) | remove

view LayoutScreen(id: Text) at "/trials/{id}/layout" in TrialFrame {
  live summary = await Server.trials.one(id)
  live listed = await Server.varieties.list(id)
  live laid_out = await Server.layout.rows(id)
  live rows = @laid_out.rows
  live decision = calls.deciding_on(@laid_out.numbering)
  live may_change = @summary.may_manage and @summary.stage is :planning
  var tool = Tool.plant(:standard)
  var is_shuffling = false

  if @may_change {
    <div class="row">
      <p class="muted">
        "Pick a variety, and then press the plots to plant it in. Each change is saved at once."
      </p>
      <button class="end" on.click={@is_shuffling = true}>
        <Icon name={icons.shuffle}/>"Shuffle a layout"
      </button>
    </div>
    <Toolbox listed={@listed} tool={edit @tool}/>
    if not @rows.is_empty() { <LayoutWarnings found={@laid_out.warnings}/> }
  }
  if @rows.is_empty() {
    <div class="empty"><Icon name={icons.rows_3}/><p>"No rows have been laid out yet."</p></div>
  } else {
    <div class="field" style.--longest={(@rows.map(it => it.size).max() else 0) + 1}>
      for row, planned in @rows key row {
        <PlannedRow
          trial_id={id}
          numbering={@decision.seen}
          row={row}
          planned={planned}
          tool={if @may_change { @tool } else { none }}
        />
      }
    </div>
  }
  if @may_change {
    <div>
      <button on.click={await Server.layout.add_row(id)}>
        <Icon name={icons.plus}/>"Add a row"
      </button>
    </div>
  }
  if @is_shuffling {
    <ShuffleDialog
      trial_id={id}
      variety_count={@listed.varieties.size}
      rows={@rows.map(planned => planned.map(it => it.seed))}
      on.close={@is_shuffling = false}
    />
  }
}

view Toolbox(listed: VarietyList, edit tool: Tool) {
  <div class="toolbox" role="group" aria-label="What to plant">
    <ToolButton choice={:plant(:standard)} tool={edit @tool}>
      <Swatch seed={:standard}/>"{listed.standard} (standard)"
    </ToolButton>
    for entered in listed.varieties {
      <ToolButton choice={:plant(:variety(entered.id))} tool={edit @tool}>
        <Swatch seed={:variety(entered.id)}/>"{entered.details.name} ({entered.plot_count})"
      </ToolButton>
    }
    <ToolButton choice={:remove} tool={edit @tool}>
      <Icon name={icons.eraser}/>"Remove plots"
    </ToolButton>
  </div>
}

view ToolButton(choice: Tool, edit tool: Tool, children: view()) {
  <button class="small" aria-pressed={@tool == choice} on.click={@tool = choice}>children()</button>
}

// With no tool, the row is only shown.
view PlannedRow(
  trial_id: Text,
  numbering: Seen<Int>,
  row: Int,
  planned: List<PlannedPlot>,
  tool: Tool?,
) {
  action remove_row() {
    skip if running

    // allow(unchecked-edit): This is the row as it was when they were asked.
    (asked_at, seen) = (copy numbering, Seen.of(planned.map(it => it.seed)))
    detail = "The rows after it will be numbered afresh."
    if await dialog.confirm(
      "Remove row {row + 1}?",
      detail: detail,
      accept: "Remove",
      is_destructive: true,
    ) {
      await Server.layout.remove_row(trial_id, asked_at, row, seen)
    }
  }

  <div class="field-row">
    <h3>"Row {row + 1}"</h3>
    <div class="plots">
      for plot in planned {
        <PlannedTile trial_id={trial_id} numbering={numbering} plot={plot} tool={tool}/>
      }
      if tool is some(chosen) {
        <button
          class="ghost icon"
          aria-label="Add a plot to row {row + 1}"
          on.click={Server.layout.add_plot(
            trial_id,
            numbering,
            row,
            if chosen is :plant(seed) { seed } else { :standard },
          )}
        >
          <Icon name={icons.plus}/>
        </button>
        <button class="ghost icon" aria-label="Remove row {row + 1}" on.click={remove_row()}>
          <Icon name={icons.trash_2}/>
        </button>
      }
    </div>
    <ScrollHint plots={planned.size} places={planned.size + if tool is none { 0 } else { 1 }}/>
  </div>
}

// With no tool it does nothing, but still takes the focus, which shows its name on one line.
view PlannedTile(trial_id: Text, numbering: Seen<Int>, plot: PlannedPlot, tool: Tool?) {
  // allow(unchecked-edit): `deciding_on` would stop the breeder at each plot that they had moved.
  live seen = Seen.of(plot.seed)

  <button
    class="plain plot planted"
    class.standard={plot.seed is :standard}
    class.stranded={plot.is_stranded}
    style.--hue={hue_of(plot.seed)}
    aria-label="Plot {plot.number}, {plot.name}"
    aria-disabled={tool is none}
    data-tip={plot.name}
    on.click={match tool {
      some(:plant(seed)) =>
        await Server.layout.replant(trial_id, numbering, plot.number, @seen, seed)
      some(:remove) => await Server.layout.remove_plot(trial_id, numbering, plot.number, @seen)
      none => {}
    }}
  >
    <span class="plot-number">"{plot.number}"</span>
    <span class="plot-name"><bdi>{plot.name}</bdi></span>
  </button>
}
