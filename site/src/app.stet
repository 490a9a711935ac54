import widgets/dialog
import ./chart { Chart }
import ./commands
import ./guide { Guide, KeysButton }
import ./lookout { Lookout }
import ./night_picker { NightPicker }
import ./notes { Notes }
import ./scenery { Stencils }
import ./tonight
import ./voyage { hour_count }

view Page() {
  <div class="harbor dark" on.keydown={commands.press_key(event)}>
    <title>"{tonight.night.title()} · Boats Inside the Fog"</title>
    <Stencils/>
    <header class="masthead">
      <hgroup>
        <h1>"Boats Inside the Fog"</h1>
        <p>
          "Three smugglers crossed the harbor last night, and never left the fog. Find their tracks."
        </p>
      </hgroup>
      <div class="row">
        <KeysButton/><NightPicker/><a class="narrow-only" href="#guide-title">"How to play"</a>
      </div>
    </header>
    <main>
      <div class="charts" key={tonight.night.slug()}>
        for hour in 0..hour_count { <Chart hour={hour}/> }
      </div>
      <div class="desk"><Notes/><Lookout key={tonight.night.slug()}/><Guide/></div>
    </main>
    <dialog.ConfirmDialog/>
  </div>
}
