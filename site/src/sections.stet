// The tabs of a trial, and which of them each person gets.
import router
import widgets/tabs
import ../../src/trials { TrialSummary }

pub table Section | label: Str {
  ranking         | "Ranking"
  rows            | "Rows"
  varieties       | "Varieties"
  layout          | "Layout"
  review          | "Review"
  sheet           | "Field sheet"
}

fn sections_for(summary: TrialSummary) -> List<Section> {
  is_planning = summary.stage is :planning
  Section.all.filter(section => match section {
    :ranking | :rows => summary.may_see_plan and not is_planning
    :layout => summary.may_see_plan and is_planning
    :varieties => summary.may_see_plan
    :review => summary.may_review and summary.stage is :harvest
    :sheet => summary.may_weigh or (summary.may_review and not is_planning)
  })
}

// The tab that someone is most likely to want.
pub fn first_section(summary: TrialSummary) -> Section {
  if summary.may_manage and summary.progress.waiting > 0 { return :review }
  sections_for(summary).first() else :varieties
}

// The ranking and the rows run up to the same picking.
fn go_to(trial_id: Str, section: Section) {
  if section is :ranking | :rows and router.query("up_to")?.to_int() is some(up_to) {
    router.push("/trials/{trial_id}/{section.name}?up_to={up_to}")
  } else {
    router.push("/trials/{trial_id}/{section.name}")
  }
}

pub view SectionTabs(summary: TrialSummary, children: view()) {
  live offered = sections_for(summary)
  live current = Section.from_name(router.segments().get(2) else "") else first_section(summary)

  if @offered.size > 1 {
    <tabs.Tabs
      id="sections"
      aria-label="This trial"
      items={@offered}
      selected={@current}
      on.select={go_to(summary.id, value)}
    >
      view label(section) {
        {section.label}
        if section is :review and summary.progress.waiting > 0 {
          <span class="badge warning">"{summary.progress.waiting}"</span>
        }
      }
    </tabs.Tabs>
  }
  <tabs.Panel id="sections" class="stack section">children()</tabs.Panel>
}
