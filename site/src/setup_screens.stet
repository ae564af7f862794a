// Where the restorer adds a clock, edits it, chooses its keeper or retires it.
import editing { Draft }
import router
import ../../src/clocks { Setup }
import ../../src/people { Person }
import ./layout { Field, Shell }

view AddClockScreen() at "/add-clock" in Shell {
  live everyone = await Server.people.list()
  var draft = Draft<Setup>.blank()

  <title>"Add a clock"</title>
  <main class="flow narrow">
    <h1>"Add a clock"</h1>
    <form
      edits={edit @draft}
      key={1}
      on.submit={
        id = await Server.clocks.add(form)
        form.reset()
        router.push("/clocks/{id}")
      }
    >
      <SetupFields setup={edit @draft} everyone={@everyone}/>
      <footer>
        <button type="button" on.click={router.push("/")}>"Cancel"</button>
        <button class="primary">"Add this clock"</button>
      </footer>
    </form>
  </main>
}

view EditClockScreen(id: Text) at "/clocks/{id}/edit" in Shell {
  live everyone = await Server.people.list()
  live saved = await Server.clocks.setup_of(id)
  var draft = Draft.of(@saved)

  <title>"Edit {@saved.details.title()}"</title>
  <main class="flow narrow">
    <h1>{@saved.details.title()}</h1>
    <form
      edits={edit @draft}
      key={id}
      on.submit={
        await Server.clocks.update(id, form)
        router.push("/clocks/{id}")
      }
    >
      <SetupFields setup={edit @draft} everyone={@everyone}/>
      <label>
        <input type="checkbox" checked={edit @draft.is_retired}/>
        "Retired: keep its log, but take no more readings"
      </label>
      <footer>
        <button type="button" on.click={router.push("/clocks/{id}")}>"Cancel"</button>
        <button class="primary">"Save"</button>
      </footer>
    </form>
  </main>
}

view SetupFields(edit setup: Draft<Setup>, everyone: List<Person>) {
  <div class="pairs">
    <Field label="Town" value={edit @setup.details.town} required/>
    <Field label="Building" value={edit @setup.details.building} required/>
    <div>
      <label>
        "Keeper"
        <select value={edit @setup.keeper_id}>
          <option value="">"Nobody yet"</option>
          for person in everyone if not person.is_disabled {
            <option value={person.id}>"{person.name} ({person.email})"</option>
          }
        </select>
      </label>
    </div>
    <Field
      label="Days between windings"
      type="number"
      value={edit @setup.details.winding_days}
      required
    />
    <Field
      label="Tolerance, in seconds a day"
      type="number"
      value={edit @setup.details.tolerance}
      required
    />
    <Field
      label="Pendulum length, in mm (optional)"
      type="number"
      value={edit @setup.details.pendulum_mm}
    />
    <Field
      label="Thread pitch, in mm (optional)"
      type="number"
      step="0.01"
      value={edit @setup.details.pitch_mm}
    />
  </div>
  <div>
    <label>
      "Instructions for the keeper (optional)"
      <textarea rows="3" value={edit @setup.details.instructions}></textarea>
    </label>
  </div>
}
