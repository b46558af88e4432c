// Where the host lays out the towers and chooses the settings.
import drafts
import editing { Draft }
import icons { Icon }
import notices { Notices }
import router
import extra/sortable { Sortable }
import ../../share/direction { without_controls }
import ../../share/setup { max_rides, Pace, Setup, Title }
import ../../src/account
import ../../src/lobby
import ./layout { Field, Shell }
import ./skyline { TowerPicture }

view NewGameScreen() at "/new" in Shell {
  live name = await Server.account.my_name()
  live suggestion = Setup.usual(Title.of("{without_controls(@name)}'s commute") else "The commute")
  var draft = Draft<Setup>.blank().preset((edit new) => new.set(@suggestion))

  <title>"New game"</title>
  <main class="flow">
    <h1>"Lay out the commute"</h1>
    <form
      edits={edit @draft}
      key={1}
      on.submit={
        code = await Server.lobby.create(form)
        router.push("/games/{code}")
      }
    >
      <drafts.Autosave name="layout"/>
      <SetupFields draft={edit @draft}/>
      <footer>
        <button class="primary">"Create game"</button>
        <button
          type="button"
          on.click={
            form.reset()
            router.push("/")
          }
        >
          "Cancel"
        </button>
      </footer>
    </form>
  </main>
}

view ChangeSetupScreen(code: Text) at "/games/{code}/setup" in Shell {
  live setup = await Server.lobby.setup_to_change(code)
  var draft = Draft.of(@setup)

  <title>"Change the layout"</title>
  <main class="flow">
    <h1>"Change the layout"</h1>
    <form
      edits={edit @draft}
      key={code}
      on.submit={
        await Server.lobby.change_setup(code, form)
        router.push("/games/{code}")
      }
    >
      <drafts.Autosave name="layout"/>
      <SetupFields draft={edit @draft}/>
      <footer>
        <button class="primary">"Save"</button>
        <button
          type="button"
          on.click={
            form.reset()
            router.push("/games/{code}")
          }
        >
          "Cancel"
        </button>
      </footer>
    </form>
  </main>
}

view SetupFields(edit draft: Draft<Setup>) {
  <div class="settings">
    <Field label="Name of the game" value={edit @draft.title} required/>
    <div>
      <label>
        "Launch speed: {@draft.launch_speed.text()}"
        <input
          type="range"
          aria-label="Launch speed"
          min="3"
          max="9"
          value={edit @draft.launch_speed}
        />
        <small>"A slow start leaves less room for climbs."</small>
      </label>
    </div>
    <div>
      <label>
        "Time for each turn"
        <select aria-label="Time for each turn" value={edit @draft.pace}>
          for pace in Pace.all {
            <option value={pace.name}>"{pace.label}: {pace.limit_text}"</option>
          }
        </select>
        <small>"After that, the autopilot takes the turn."</small>
      </label>
    </div>
    <div>
      <label>
        "Number of rides"
        <select aria-label="Number of rides" value={edit @draft.rides}>
          for rides in 1..=max_rides {
            <option value="{rides}">{rides.with_noun("ride", "rides")}</option>
          }
        </select>
        <small>"More than one is a match. One for each rider is fairest."</small>
      </label>
    </div>
  </div>
  <TowerEditor draft={edit @draft}/>
  <ChangedNames/>
}

// If a name has changed on another device, the form quotes it in the middle of a question. This
// asks the ones that the name could turn backwards, and leaves the rest to the form.
view ChangedNames() {
  <Notices class="alert warning stack">
    view show(notice) {
      text = without_controls(notice.text)
      if text != notice.text { <p>"{text} "<notices.Buttons notice={notice}/></p> }
    }
  </Notices>
}

view TowerEditor(edit draft: Draft<Setup>) {
  live buildings = @draft.towers.filter_map(tower => tower.building.value())

  fn move_tower(from: Int, to: Int) {
    tower = @draft.towers.remove(from)
    @draft.towers.insert(to, tower)
  }

  fn shuffle() {
    for last in reverse 1..@draft.towers.size { @draft.towers.swap(last, Random.below(last + 1)) }
  }

  <div class="row">
    <hgroup>
      <h2>"The twelve towers"</h2>
      <p>"Drag them into the order that the car passes them, and name them as you like."</p>
    </hgroup>
    <button type="button" class="end" on.click={shuffle()}>
      <Icon name={icons.shuffle}/>"Shuffle"
    </button>
  </div>
  <Sortable
    class="tower-editor"
    items={@buildings}
    id={building => Int(building)}
    name={building => building.usual_name}
    label="Towers"
    flow={:across}
    on.move={move_tower(value.from.index, value.to.index)}
  >
    view row(building) {
      place = @buildings.find(building) else return
      <div class="plot">
        <b>"{place + 1}"</b>
        <div><TowerPicture building={building}/></div>
      </div>
      <div class="plot-name">
        <input
          aria-label="Name of tower {place + 1}"
          value={edit @draft.towers[place].name}
          required
        />
      </div>
    }
  </Sortable>
}
