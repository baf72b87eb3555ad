// The forms that add or change a variety.
import editing { Draft }
import widgets/dialog
import widgets/toasts
import ../../src/model/plan { VarietyDetails, VarietyName }
import ../../src/people
import ../../src/varieties { ListedVariety }
import ./address { Address }
import ./frames { Field }

// This stays open after each variety, since a whole class's are usually entered together.
pub view NewVarietyDialog(trial_id: Text, on.close) {
  var draft = Draft<VarietyDetails>.blank()

  <dialog.Dialog aria-label="Add varieties" on.close={on.close()}>
    <form
      edits={edit @draft}
      key={trial_id}
      on.submit={
        name = @draft.name.text()
        await Server.varieties.add(trial_id, form)
        form.reset()
        toasts.show("Added {name}.", kind: :success)
        Window.focus("variety-name")
      }
    >
      <h2>"Add varieties"</h2>
      <VarietyFields details={edit @draft}/>
      <footer>
        <button type="button" on.click={on.close()}>"Done"</button>
        <button class="primary">"Add"</button>
      </footer>
    </form>
  </dialog.Dialog>
}

pub view EditVarietyDialog(trial_id: Text, entered: ListedVariety, on.close) {
  var draft = Draft.of(entered.details)

  <dialog.Dialog aria-label="Edit a variety" on.close={on.close()}>
    <form
      edits={edit @draft}
      key={entered.id}
      on.submit={
        await Server.varieties.change(trial_id, entered.id, form)
        on.close()
      }
    >
      <h2>"Edit a variety"</h2>
      <VarietyFields details={edit @draft} saved_student={entered.details.student_id}/>
      <footer>
        <button type="button" on.click={on.close()}>"Cancel"</button>
        <button class="primary">"Save"</button>
      </footer>
    </form>
  </dialog.Dialog>
}

// The saved student stays on offer, even if they have since left or been given another role.
view VarietyFields(edit details: Draft<VarietyDetails>, saved_student: Text? = none) {
  live everyone = Server.people.list()
  live students = (@everyone else []).filter(
    it => (it.role is :student and not it.is_disabled) or it.id == saved_student
  )

  <Field label="Name" id="variety-name" value={edit @details.name} required autofocus/>
  <div class="student-field">
    <label>
      "Student"
      <select value={edit @details.student_id}>
        <option value="">"Nobody in particular"</option>
        for student in @students.sorted_by(it => it.name) {
          <option value={student.id}>
            "{student.name} " <small class="muted">"({student.email})"</small>
          </option>
        }
      </select>
    </label>
    // A select cuts a long choice short, so this has the whole address.
    <Address person_id={@details.student_id.text()}/>
  </div>
  <Field label="Notes" value={edit @details.remark} placeholder="Parents, habit, seed lot"/>
}

pub view StandardDialog(trial_id: Text, name: VarietyName, on.close) {
  var draft = Draft.of(name)

  <dialog.Dialog aria-label="Change the standard" on.close={on.close()}>
    <form
      edits={edit @draft}
      key={trial_id}
      on.submit={
        await Server.varieties.rename_standard(trial_id, form)
        on.close()
      }
    >
      <h2>"Change the standard"</h2>
      <Field label="Standard variety" value={edit @draft} required autofocus/>
      <footer>
        <button type="button" on.click={on.close()}>"Cancel"</button>
        <button class="primary">"Save"</button>
      </footer>
    </form>
  </dialog.Dialog>
}
