// Shows one caption at a time.
import icons { Icon }
import ./history
import ./show
import ./story { Caption, Challenge, captions }

var position = 0
var had_ghosts_on_arrival = false
pub live caption = captions[@position]

pub view Placard() {
  live is_won = @caption.challenge?.is_won(show.performance) else true

  <section id="placard" aria-label="Caption">
    <div aria-live="polite"><Wording shown={@caption} is_won={@is_won}/></div>
    // Every caption lies unseen behind it, so there's room for the longest, in any font and width.
    for i, other in captions key i {
      <div class="unseen" aria-hidden="true"><Wording shown={other} is_won={false}/></div>
    }
    <nav aria-label="Captions">
      <button class="small" on.click={show_me()}>"Show me"</button>
      <span class="muted">"{@position + 1} of {captions.size}"</span>
      <button
        class="small ghost icon"
        aria-label="Back"
        disabled={@position == 0}
        on.click={turn_to(@position - 1)}
      >
        <Icon name={icons.arrow_left}/>
      </button>
      <button
        class="small"
        class.primary={@is_won}
        disabled={@position == captions.size - 1}
        on.click={turn_to(@position + 1)}
      >
        "Next"
      </button>
    </nav>
  </section>
}

// A caption only borrows the switch, and puts it back as it found it.
fn turn_to(next: Int) {
  if @caption.needs_ghosts { show.set_ghosts(@had_ghosts_on_arrival) }
  @position = next
  @had_ghosts_on_arrival = show.wants_ghosts
  if @caption.needs_ghosts { show.set_ghosts(true) }
}

fn show_me() {
  if @caption.needs_ghosts { show.set_ghosts(true) }
  if @caption.challenge is some(challenge) { history.change_by_button(challenge.answer) }
  show.play_from_the_top()
}

view Wording(shown: Caption, is_won: Bool) {
  <h2>{shown.title}</h2>
  <p>{shown.words}</p>
  if shown.challenge is some(challenge) {
    <Aims challenge={challenge}/>
    <p class="praise" class.earned={is_won}>{challenge.praise}</p>
  }
}

view Aims(challenge: Challenge) {
  <ul>
    for i, aim in challenge.aims key i {
      is_met = aim.is_met(show.performance)
      <li class.met={is_met}>
        {aim.label()}
        <span class="sr-only">
          if is_met { "(done)" } else { "(not yet)" }
        </span>
      </li>
    }
  </ul>
}
