import ./audience { AudienceMosaic }
import ./border { BorderMosaic }
import ./grip
import ./history
import ./outcome { Outcome }
import ./placard { Placard }
import ./rig { usual_routine }
import ./show
import ./sliders { Sliders }
import ./transport { Transport }
import ./traveler { TravelingMosaic }

view Page() {
  // The end of a drag bubbles up to here, whichever mosaic or slider has the pointer.
  <main
    class="dark"
    on.pointerup={history.end_drag(event.id)}
    on.lostpointercapture={history.end_drag(event.id)}
    on.pointercancel={grip.cancel(event.id)}
  >
    <header>
      <h1>"The Moment They Pass"</h1>
      <p>
        "Galla and Teo have swapped trapezes every night for thirty years. They only ever meet in the air."
      </p>
    </header>
    <Placard/>
    <div class="controls">
      <Sliders/>
      <Outcome/>
      <button
        class="small"
        disabled={show.routine == usual_routine}
        on.click={history.change_by_button(usual_routine)}
      >
        "Back to their usual routine"
      </button>
    </div>
    <div class="wall">
      <AudienceMosaic/>
      <BorderMosaic/>
      <TravelingMosaic/>
      <Transport/>
    </div>
  </main>
}
