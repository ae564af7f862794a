// Asks the restorer what's wrong with a reading, and strikes it out. If its figures are
// struck already, all that's left to strike is the rest.
import widgets/dialog
import widgets/toasts
import ../../src/readings
import ./layout { Field }
import ./log_table { Line }

pub view StrikeDialog(clock_id: Text, line: Line, on.close) {
  question = if line.struck is none {
    "Strike out this reading?"
  } else {
    "Strike out the rest of this reading?"
  }

  <dialog.Dialog aria-label={question} on.close={on.close()}>
    <form
      key={line.number}
      on.submit={
        await Server.readings.strike_out(clock_id, line.number, form)
        toasts.show("The reading has been struck out.")
        await on.close()
      }
    >
      <hgroup>
        <h2>{question}</h2>
        <p>"{line.found} on {line.when}, from {line.author}"</p>
      </hgroup>
      if line.struck is none {
        <ScopeChoice/>
      } else {
        <input type="hidden" name="scope" value="everything"/>
        <p>
          "Its figures are already struck out. Any reset, stoppage, adjustment or winding that it notes will stop counting too. If the hands really were reset or the pendulum moved, the rate will be wrong unless another reading says so."
        </p>
      }
      <Field label="Reason" name="reason" required autocomplete="off"/>
      <p class="muted">"It stays in the log, with your reason. This can't be undone."</p>
      <footer>
        <button type="button" on.click={on.close()}>"Cancel"</button>
        <button class="danger">"Strike it out"</button>
      </footer>
    </form>
  </dialog.Dialog>
}

view ScopeChoice() {
  <fieldset name="scope" class="stack">
    <legend>"What's wrong with it?"</legend>
    <label>
      <input type="radio" name="scope" value="figures" checked aria-label="Only its figures"/>
      <span>
        "Only its figures"
        <small>
          "Those are its seconds and turns. Any reset, stoppage, adjustment or winding that it notes still counts."
        </small>
      </span>
    </label>
    <label>
      <input type="radio" name="scope" value="everything" aria-label="All of it"/>
      <span>
        "All of it"
        <small>
          "It didn't happen then, or not to this clock. If the hands really were reset or the pendulum moved, the rate will be wrong until that's entered again."
        </small>
      </span>
    </label>
  </fieldset>
}
