// The screen that follows a race.
import icons { Icon }
import ./chutes { Chutes }
import ./comparison { Comparison }
import ./cup_table { CupTable }
import ./debrief
import ./marking { Marks, Stars }
import ./photo { Print }
import ./races
import ./recording { Recording }
import ./records { Bib }
import ./session
import ./sheets { Sheets }
import ./stars { StarRow }
import ./times

pub view ResultsScreen(run: Recording) {
  var traced: Bib? = none
  live results = marking.results_of(run.outcome())
  chutes = run.outcome()

  <div class="results">
    <header>
      <hgroup>
        <p>"{chutes.race.title}: results"</p>
        <h1 tabindex="-1" autofocus>
          {headline(@results.stars, @results.marks.is_perfect())} <StarRow stars={@results.stars}/>
        </h1>
      </hgroup>
      <div class="row">
        <button on.click={session.leave()}>"All races"</button>
        <button on.click={session.watch(0)}>"Watch it again"</button>
        <button on.click={session.run_again()}>"Run it again"</button>
        <button on.click={session.enter(chutes.race, Random.below(1_000_000))}>
          "New runners"
        </button>
        if races.after(chutes.race) is some(next) {
          <button class="primary" on.click={session.enter(next)}>"Next race"</button>
        }
      </div>
      if run.practice_from is some(beat) and session.real_run is some(real) {
        <Practice from={beat} real={real.recording.outcome()}/>
      }
    </header>
    <Totals marks={@results.marks} chutes={chutes}/>
    <Notes run={run}/>
    <Comparison
      posting={@results.posting}
      field={chutes.field}
      marks={@results.marks}
      traced={edit @traced}
    />
    <aside>
      <section>
        <h2>"Your lane sheets"</h2> <Sheets sheets={chutes.sheets()} traced={@traced}/>
      </section>
      <section>
        <h2>"The team cup"</h2>
        <CupTable
          posted={@results.posting.placed.map(placing => chutes.field.wearer(placing.bib))}
          really={chutes.field.runners}
        />
      </section>
      if not chutes.close_finishes.is_empty() { <Album chutes={chutes}/> }
    </aside>
  </div>
}

table headline(stars: Stars, is_perfect: Bool) -> Str {
  3 | _    => "Not a runner out of place"
  _ | true => "The right order, but what a crush"
  2 | _    => "A few parents want a word"
  1 | _    => "There's a queue at the results table"
  _ | _    => "Nobody believes a word of it"
}

view Practice(from: Int, real: Chutes) {
  results = marking.results_of(real)
  marks = results.marks

  <div class="practice">
    <b>"Practice, from {times.time_on(from)}"</b>
    <p>
      <span>"The real run: {marks.in_order} of {marks.field_size()} in order"</span>
      <StarRow stars={results.stars}/>
    </p>
    <button on.click={session.back_to_real_run()}>"Back to the real run"</button>
  </div>
}

view Totals(marks: Marks, chutes: Chutes) {
  <dl class="totals">
    <div><dt>"In order"</dt><dd>"{marks.in_order} of {marks.field_size()}"</dd></div>
    <Total label="Out of order" is_bad={not marks.out_of_order.is_empty()}>
      "{marks.out_of_order.size}"
    </Total>
    <Total label="Unresolved" is_bad={marks.unresolved > 0}>"{marks.unresolved}"</Total>
    <Total label="Line blocked" is_bad={chutes.beats_blocked > 0}>
      "{times.seconds(chutes.beats_blocked)} s"
    </Total>
  </dl>
}

view Total(label: Str, is_bad: Bool, children: view()) {
  <div class.bad={is_bad}><dt>{label}</dt><dd>children()</dd></div>
}

view Notes(run: Recording) {
  notes = debrief.notes(run)

  <section class="debrief">
    <h2>"What went wrong"</h2>
    if notes.is_empty() { <p>"Nothing at all."</p> }
    <ul class="notes">
      for i, note in notes key i {
        <li>
          <button class="plain" on.click={session.watch_before(note)}>
            <b><Icon name={icons.play}/>{times.time_on(note.beat)}</b>" "<span>{note.text}</span>
          </button>
        </li>
      }
    </ul>
    <small class="muted">
      "Those out of order are the fewest who'd have to move to mend the list. "
      "One star is for 70% in order. Two are for 90%, with the line blocked for 3 s at most. Three "
      "are for everyone, with the line never blocked."
    </small>
  </section>
}

view Album(chutes: Chutes) {
  <section>
    <h2>"The photographs"</h2>
    <div class="album">
      for finish in chutes.close_finishes {
        (winner, loser) =
          (chutes.field.runners[finish.place], chutes.field.runners[finish.place + 1])
        <figure>
          <Print photo={chutes.photograph(finish)}/>
          <figcaption>"{winner.bib} beat {loser.bib} by {loser.time - winner.time} ms"</figcaption>
        </figure>
      }
    </div>
  </section>
}
