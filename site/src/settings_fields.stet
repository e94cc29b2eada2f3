// The fields for hosting a contest, and for changing it in the lobby.
import editing { Draft }
import ../../share/contest { Pace, Settings }
import ./layout { Field }

pub view SettingsFields(edit settings: Draft<Settings>) {
  <Field label="Contest name" value={edit @settings.title} required/>
  <Field label="Rounds" type="number" value={edit @settings.rounds} required/>
  <label>
    "Wait for a slow player"
    <select value={edit @settings.pace}>
      for pace in Pace.all { <option value={pace.name}>"Up to {pace.label}"</option> }
    </select>
  </label>
  <label>
    <input type="checkbox" checked={edit @settings.has_reckoning}/> "Closing reckoning"
  </label>
}
