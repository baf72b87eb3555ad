// The first screen, which lists the trials.
import icons { Icon }
import router
import widgets/dialog
import ../../src/account
import ../../src/model/trial { Stage }
import ../../src/people
import ../../src/trials { TrialSummary }
import ./frames { Field, Shell }
import ./progress { ProgressBar }
import ./sections { first_section }
import ./trial_frame { StageBadge }

view TrialsScreen() at "/" in Shell {
  live me = await Server.account.me()
  live summaries = await Server.trials.list()
  var is_creating = false

  <title>"Trials"</title>
  <header>
    <h1>"Trials"</h1>
    if @me.may_manage {
      <button class="primary" on.click={@is_creating = true}>
        <Icon name={icons.plus}/>"New trial"
      </button>
    }
  </header>
  if @me.may_manage { <NewcomersNotice/> }
  if @me.role is :waiting {
    <div class="empty">
      <Icon name={icons.hourglass}/>
      <h2>"You're nearly in"</h2>
      <p>
        "Ask the breeder to make you a student or a field assistant. The trials will then appear here."
      </p>
    </div>
  } else if @summaries.is_empty() {
    <div class="empty">
      <Icon name={icons.sprout}/>
      <h2>"No trials yet"</h2>
      <p>"A trial appears here as soon as the breeder creates it."</p>
    </div>
  }
  <div class="trial-cards">
    for summary in @summaries { <TrialCard summary={summary}/> }
  </div>
  if @is_creating { <NewTrialDialog on.close={@is_creating = false}/> }
}

view NewcomersNotice() {
  live everyone = Server.people.list()
  live count = (@everyone else []).count(it => it.role is :waiting and not it.is_disabled)

  if @count > 0 {
    <div class="alert warning">
      <a href="/people">"{@count.with_noun("person is", "people are")} waiting for a role"</a>
    </div>
  }
}

view TrialCard(summary: TrialSummary) {
  <article class="card trial-card">
    <div class="seedbed" class.planning={summary.stage is :planning}>
      for _plant in 0..7 {
        <Icon name={if summary.stage is :planning { icons.bean } else { icons.sprout }}/>
      }
    </div>
    <h2><a href="/trials/{summary.id}/{first_section(summary).name}">{summary.details.name}</a></h2>
    <p class="row muted"><StageBadge stage={summary.stage}/>{summary.details.site}</p>
    <p>{next_step(summary.stage, summary.may_manage, summary.may_weigh)}</p>
    if summary.stage is :harvest {
      <ProgressBar progress={summary.progress} pickings={summary.pickings.size}/>
    }
  </article>
}

table next_step(stage: Stage, may_manage: Bool, may_weigh: Bool) -> Str {
  :planning | true | _    => "Enter the varieties, and lay out the rows."
  :planning | _    | true => "There's nothing to weigh yet."
  :planning | _    | _    => "See what's being planted."
  :harvest  | true | _    => "Approve the weights as they come in."
  :harvest  | _    | true => "Enter the weights, by plot number."
  :harvest  | _    | _    => "Follow the ranking as the weights come in."
  :closed   | _    | _    => "See the final ranking."
}

view NewTrialDialog(on.close) {
  <dialog.Dialog aria-label="New trial" on.close={on.close()}>
    <form
      on.submit={
        id = await Server.trials.create(form)
        router.push("/trials/{id}/varieties")
      }
    >
      <h2>"New trial"</h2>
      <Field label="Name" name="name" placeholder="Bush beans 2027" required autofocus/>
      <Field label="Site" name="site" placeholder="North field"/>
      <Field label="Standard variety" name="standard" placeholder="Provider" required/>
      <footer>
        <button type="button" on.click={on.close()}>"Cancel"</button>
        <button class="primary">"Create trial"</button>
      </footer>
    </form>
  </dialog.Dialog>
}
