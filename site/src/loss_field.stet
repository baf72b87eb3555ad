// Asks why a plot was lost, in an assistant's report and in the breeder's dialog.
import ../../src/model/record { Loss }
import ./words

pub view LossField() {
  <label>
    "Lost to"
    <select name="loss" required>
      <option value="">"Choose a cause"</option>
      for loss in Loss.all key loss { <option value={loss}>{words.loss(loss)}</option> }
    </select>
  </label>
}
