// The form that a keeper fills in at the top of the tower, usually on a phone.
import router
import widgets/toasts
import ../../share/report { Direction, most_eighths }
import ../../src/board
import ../../src/readings
import ./check_in_answers { Answers, Found, Left }
import ./explanation
import ./layout { Field, Shell }
import ./words

view CheckInScreen(id: Text) at "/clocks/{id}/check-in" in Shell {
  live clock = await Server.board.one(id)
  var found: Found? = none

  fn save(answers: Answers) {
    await Server.readings.check_in(id, answers.report(), answers.earlier)
    toasts.show("Thank you. It's in the log.", kind: :success)
  }

  <title>"Check in: {@clock.details.title()}"</title>
  <main class="flow narrow">
    <hgroup>
      <h1>"Check in"</h1>
      <p>{@clock.details.title()}</p>
    </hgroup>
    if not @clock.details.instructions.is_blank() {
      <p class="alert written">{@clock.details.instructions}</p>
    }
    if explanation.remedy(@clock) is some(remedy) {
      <p>
        "Its true rate so far is {words.daily(@clock.condition.rate)}. "
        <strong class="advice">{remedy}</strong>
      </p>
    }
    <form
      key={id}
      on.submit={
        // allow(unchecked-edit): This form only adds a reading, and always starts blank.
        await save(form)
        form.reset()
        router.push("/clocks/{id}")
      }
    >
      <FoundFields found={edit @found}/>
      <WorkFields was_stopped={@found == :stopped}/>
      <div><label>"Note (optional)" <textarea name="note" rows="2"></textarea></label></div>
      <TimeFields/>
      <footer>
        <button type="button" on.click={router.push("/clocks/{id}")}>"Cancel"</button>
        <button class="primary">"Save reading"</button>
      </footer>
    </form>
  </main>
}

view FoundFields(edit found: Found?) {
  <fieldset class="stack">
    <legend>"How was the clock before you touched it?"</legend>
    <fieldset name="found" class="choices">
      for choice in Found.all key choice {
        <label>
          <input
            type="radio"
            name="found"
            value={choice.name}
            required
            on.change={@found = choice}
          />
          {choice.label}
        </label>
      }
    </fieldset>
    if @found is some(direction) and direction is :fast | :slow {
      <SecondsField label="Seconds {direction.name}" name="found_by"/>
    }
  </fieldset>
}

view WorkFields(was_stopped: Bool) {
  var is_reset = false
  var left = Left.right
  var is_adjusted = false

  <fieldset class="stack">
    <legend>"What did you do?"</legend>
    <label><input type="checkbox" name="is_wound"/> "Wound it"</label>
    <label>
      <input type="checkbox" name="is_reset" checked={edit @is_reset}/>
      if was_stopped { "Restarted it and set the hands" } else { "Reset the hands" }
    </label>
    if @is_reset {
      <div class="follow-up">
        <div>
          <label>
            "I left them"
            <select name="left" value={edit @left}>
              for choice in Left.all key choice {
                <option value={choice.name}>{choice.label}</option>
              }
            </select>
          </label>
        </div>
        if @left is not :right {
          <SecondsField label="By how many seconds" name="left_by"/>
        }
      </div>
    }
    <label>
      <input type="checkbox" name="is_adjusted" checked={edit @is_adjusted}/>
      "Adjusted the pendulum"
    </label>
    if @is_adjusted { <MoveFields/> }
  </fieldset>
}

// These start blank, and not at the advice, so that the log only has what was really done.
view MoveFields() {
  <div class="follow-up">
    <div>
      <label>
        "The bob was"
        <select name="direction">
          <option value=""></option>
          for direction in Direction.all key direction {
            <option value={direction.name}>{words.moved(direction)}</option>
          }
        </select>
      </label>
    </div>
    <div>
      <label>
        "By how many turns"
        <select name="eighths">
          <option value=""></option>
          for eighths in 1..=most_eighths {
            <option value="{eighths}">{words.turns(eighths)}</option>
          }
        </select>
      </label>
    </div>
  </div>
}

view TimeFields() {
  var is_late = false

  <label><input type="checkbox" checked={edit @is_late}/> "This visit wasn't just now"</label>
  if @is_late {
    <div class="follow-up">
      <Field label="When, in Czech time" name="earlier" type="datetime-local" required/>
    </div>
  }
}

view SecondsField(label: Str, name: HtmlName) {
  <Field label={label} name={name} inputmode="numeric" autocomplete="off" required/>
}
