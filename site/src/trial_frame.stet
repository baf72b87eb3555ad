// The heading that goes above each of a trial's screens.
import calls
import editing { Draft }
import icons { Icon }
import router
import widgets/dialog
import widgets/menus
import ../../src/model/trial { Stage }
import ../../src/stages
import ../../src/trials { TrialSummary }
import ./frames { Field, Shell }
import ./picking_buttons { OpenPickingButton, RemovePickingItem }
import ./progress { ProgressBar }
import ./sections { SectionTabs, first_section }
import ./stage_buttons { CloseButton, StartButton }
import ./words

pub view TrialFrame(id: Text, children: view()) at "/trials/{id}" in Shell {
  live summary = await Server.trials.one(id)

  <title>{@summary.details.name}</title>
  <header class="trial-heading">
    <hgroup>
      <h1>{@summary.details.name}</h1>
      <p class="row"><StageBadge stage={@summary.stage}/>{@summary.details.site}</p>
    </hgroup>
    if @summary.stage is :harvest {
      <ProgressBar progress={@summary.progress} pickings={@summary.pickings.size}/>
    }
    if @summary.may_manage and @summary.stage is not :closed {
      <div class="row">
        if @summary.stage is :planning {
          <StartButton trial_id={id}/>
        } else {
          <OpenPickingButton summary={@summary}/>
          <CloseButton summary={@summary}/>
        }
        <TrialMenu summary={@summary}/>
      </div>
    }
  </header>
  if @summary.why_barred is some(reason) { <p class="alert warning">{reason}</p> }
  <SectionTabs summary={@summary}>children()</SectionTabs>
}

// A trial's own address suits every role, so it's the one to share.
view TrialHome(id: Text) at "/trials/{id}" in TrialFrame {
  live summary = await Server.trials.one(id)

  task go_on {
    router.replace("/trials/{id}/{first_section(@summary).name}")
  }
}

pub view StageBadge(stage: Stage) {
  <span class="badge" class.warning={stage is :harvest} class.success={stage is :closed}>
    {words.stage(stage)}
  </span>
}

view TrialMenu(summary: TrialSummary) {
  live decision = calls.deciding_on(summary.details)
  var is_renaming = false

  action delete() {
    skip if running

    question = "Delete {summary.details.name}?"
    detail = "Its varieties and its layout go too."
    if await dialog.confirm(question, detail: detail, accept: "Delete", is_destructive: true) {
      await Server.trials.delete(summary.id, @decision.seen)
      router.push("/")
    }
  }

  action back_to_planning() {
    skip if running

    await Server.stages.back_to_planning(summary.id)
    router.push("/trials/{summary.id}/layout")
  }

  <menus.Menu class="ghost icon" aria-label="More">
    view label() { <Icon name={icons.ellipsis}/> }
    <menus.MenuItem on.click={@is_renaming = true}>"Rename"</menus.MenuItem>
    if summary.stage is :planning {
      <menus.MenuItem on.click={delete()}>"Delete trial"</menus.MenuItem>
    } else if summary.pickings.size > 1 {
      <RemovePickingItem summary={summary}/>
    } else if summary.progress.settled + summary.progress.waiting == 0 {
      <menus.MenuItem on.click={back_to_planning()}>"Back to planning"</menus.MenuItem>
    }
  </menus.Menu>
  if @is_renaming {
    <RenameDialog summary={summary} on.close={@is_renaming = false}/>
  }
}

view RenameDialog(summary: TrialSummary, on.close) {
  var draft = Draft.of(summary.details)

  <dialog.Dialog aria-label="Rename the trial" on.close={on.close()}>
    <form
      edits={edit @draft}
      key={summary.id}
      on.submit={
        await Server.trials.rename(summary.id, form)
        on.close()
      }
    >
      <h2>"Rename the trial"</h2>
      <Field label="Name" value={edit @draft.name} required autofocus/>
      <Field label="Site" value={edit @draft.site}/>
      <footer>
        <button type="button" on.click={on.close()}>"Cancel"</button>
        <button class="primary">"Save"</button>
      </footer>
    </form>
  </dialog.Dialog>
}
