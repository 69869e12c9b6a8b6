import ./audience { AudienceMosaic }
import ./transport { Transport }

view Page() {
  <main class="dark">
    <header>
      <h1>"The Moment They Pass"</h1>
      <p>
        "Galla and Teo have swapped trapezes every night for thirty years. They only ever meet in the air."
      </p>
    </header>
    <div class="wall">
      <AudienceMosaic/>
      <Transport/>
    </div>
  </main>
}
