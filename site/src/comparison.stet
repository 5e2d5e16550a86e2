// The posted results beside the true order, with a thread from each runner to their real place.
import widgets/list_keys
import ./field { Field, Runner }
import ./marking { Marks }
import ./records { Bib, Doubt, Posting }

// `traced` is the runner who's picked out wherever they appear, by a pointer or by the arrow keys.
pub view Comparison(posting: Posting, field: Field, marks: Marks, edit traced: Bib?) {
  // The keys go down the posted results, and on through the unresolved.
  fn step(event: KeyEvent) {
    move = list_keys.move_for(event.key, :column) else return
    bibs = posting.placed.map(placing => placing.bib) + posting.unresolved.map(lost => lost.bib)
    current = if @traced is some(bib) { bibs.find(bib) } else { none }
    next = bibs[list_keys.item_after(move, current, bibs.size, :stop, _ => true) else return]
    @traced = next
    Window.scroll_into_view("posted-{next}")
    event.prevent_default()
  }

  // A finger leaves as soon as it lifts, and its runner should stay picked out.
  <div
    class="comparison"
    role="group"
    aria-label="The two orders. The arrow keys pick out a runner."
    tabindex="0"
    on.keydown={step(event)}
    on.pointerleave={if not event.touch { @traced = none }}
  >
    <h2>"As posted"</h2>
    <h2 class="true-heading">"As they finished"</h2>
    <div>
      <ol class="posted" aria-label="Posted results">
        for i, placing in posting.placed {
          is_wrong = marks.out_of_order.has(placing.bib)
          starts_group = i == 0 or posting.placed[i - 1].card != placing.card
          runner = field.wearer(placing.bib)
          <Row
            runner={runner}
            place={i}
            traced={edit @traced}
            id="posted-{placing.bib}"
            class.wrong={is_wrong}
          >
            if is_wrong { <small class="fault">"out of order"</small> }
            if starts_group { <small class="card-tag">"Card {placing.card}"</small> }
          </Row>
        }
      </ol>
      if not posting.unresolved.is_empty() {
        <h3>"Unresolved"</h3>
        <ul class="unresolved" aria-label="Unresolved">
          for lost in posting.unresolved {
            runner = field.wearer(lost.bib)
            <Row runner={runner} place={none} traced={edit @traced} id="posted-{lost.bib}">
              <small>{reason(lost.doubt)}</small>
            </Row>
          }
        </ul>
      }
    </div>
    <Threads posting={posting} field={field} marks={marks} traced={@traced}/>
    <ol class="true-order" aria-label="True order">
      for i, runner in field.runners {
        <Row runner={runner} place={i} traced={edit @traced}>
          <small>{gap(runner.time - field.runners[0].time)}</small>
        </Row>
      }
    </ol>
  </div>
}

table reason(doubt: Doubt) -> Str {
  :never_written => "on no sheet"
  :no_card       => "under no card"
}

fn gap(ms: Int) -> Text {
  if ms == 0 { "winner" } else { "+{(F64(ms) / 1000.0).to_fixed(2)}" }
}

// Scrolling picks out nobody, whether a finger drags the row or it slides under a resting mouse.
view Row(runner: Runner, place: Int?, edit traced: Bib?, children: view(), ...li) {
  <li
    class.traced={@traced == some(runner.bib)}
    style.--row={place else 0}
    on.pointermove={if not event.touch { @traced = runner.bib }}
    on.pointerup={@traced = runner.bib}
    ...
  >
    <span class="place">
      if place is some(index) { "{index + 1}" } else { "?" }
    </span>
    <span class="bib kit-{runner.school.name}" title={runner.school.title}>"{runner.bib}"</span>
    <span class="name">{runner.name}</span>
    children()
  </li>
}

// The drawing is stretched so that each of its units is as high as a row.
view Threads(posting: Posting, field: Field, marks: Marks, traced: Bib?) {
  rows = field.runners.size + 1

  <svg viewBox="0 0 10 {rows}" preserveAspectRatio="none" style.--rows={rows} aria-hidden="true">
    for i, placing in posting.placed {
      <path
        class.wrong={marks.out_of_order.has(placing.bib)}
        class.traced={traced == some(placing.bib)}
        style.--row={i}
        d={thread(i, field.place_of(placing.bib))}
      />
    }
    // The heading over the unresolved takes up a row.
    for i, lost in posting.unresolved {
      <path
        class="lost"
        class.traced={traced == some(lost.bib)}
        style.--row={posting.placed.size}
        d={thread(posting.placed.size + 1 + i, field.place_of(lost.bib))}
      />
    }
  </svg>
}

fn thread(from_row: Int, to_row: Int) -> Text {
  "M0 {from_row}.5C5 {from_row}.5 5 {to_row}.5 10 {to_row}.5"
}
