// Picks a minute from which to retake the evening.
import ../rules/retake
import ../shift
import ../words { clock }

pub view RetakePicker() {
  var minute = 0

  <form on.submit={shift.open_retake(retake.at_minute(shift.played, @minute))}>
    <label for="retake-minute">"Retake the evening from"</label>
    <select id="retake-minute" value={edit @minute}>
      for choice in 0..shift.service.now() { <option value="{choice}">{clock(choice)}</option> }
    </select>
    <button class="small">"Try from there"</button>
  </form>
}
