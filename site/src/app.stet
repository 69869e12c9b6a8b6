import ./audience { AudienceMosaic }
import ./border { BorderMosaic }
import ./outcome { Outcome }
import ./placard { Placard }
import ./sliders { Sliders }
import ./transport { Transport }
import ./traveler { TravelingMosaic }

view Page() {
  <main class="dark">
    <header>
      <h1>"The Moment They Pass"</h1>
      <p>
        "Galla and Teo have swapped trapezes every night for thirty years. They only ever meet in the air."
      </p>
    </header>
    <Placard/>
    <div class="controls">
      <Sliders/>
      <Outcome/>
    </div>
    <div class="wall">
      <AudienceMosaic/>
      <BorderMosaic/>
      <TravelingMosaic/>
      <Transport/>
    </div>
  </main>
}
