// The posted results beside the true order, with a thread from each runner to their real place.
import ./field { Field, Runner }
import ./marking { Marks }
import ./records { Bib, Doubt, Posting }

// `traced` is the runner under the pointer, who's picked out wherever they appear.
pub view Comparison(posting: Posting, field: Field, marks: Marks, edit traced: Bib?) {
  <div class="comparison" on.pointerleave={@traced = none}>
    <h2>"As posted"</h2>
    <h2 class="true-heading">"As they finished"</h2>
    <div>
      <ol class="posted" aria-label="Posted results">
        for i, placing in posting.placed {
          is_wrong = marks.out_of_order.has(placing.bib)
          starts_group = i == 0 or posting.placed[i - 1].card != placing.card
          runner = field.wearer(placing.bib)
          <Row runner={runner} place={i} traced={edit @traced} class.wrong={is_wrong}>
            if is_wrong { <small class="fault">"out of order"</small> }
            if starts_group { <small class="card-tag">"Card {placing.card}"</small> }
          </Row>
        }
      </ol>
      if not posting.unresolved.is_empty() {
        <h3>"Unresolved"</h3>
        <ul class="unresolved" aria-label="Unresolved">
          for lost in posting.unresolved {
            <Row runner={field.wearer(lost.bib)} place={none} traced={edit @traced}>
              <small>{reason(lost.doubt)}</small>
            </Row>
          }
        </ul>
      }
    </div>
    <Threads posting={posting} field={field} marks={marks} traced={@traced}/>
    <ol class="true-order" aria-label="True order">
      for i, runner in field.runners {
        <Row runner={runner} place={i} traced={edit @traced}>
          <small>{gap(runner.time - field.runners[0].time)}</small>
        </Row>
      }
    </ol>
  </div>
}

table reason(doubt: Doubt) -> Str {
  :never_written => "on no sheet"
  :no_card       => "under no card"
}

fn gap(ms: Int) -> Text {
  if ms == 0 { "winner" } else { "+{(F64(ms) / 1000.0).to_fixed(2)}" }
}

view Row(runner: Runner, place: Int?, edit traced: Bib?, children: view(), ...li) {
  <li
    class.traced={@traced == some(runner.bib)}
    style.--row={place else 0}
    on.pointerenter={@traced = runner.bib}
    ...
  >
    <span class="place">
      if place is some(index) { "{index + 1}" } else { "?" }
    </span>
    <span class="bib kit-{runner.school.name}" title={runner.school.title}>"{runner.bib}"</span>
    <span class="name">{runner.name}</span>
    children()
  </li>
}

// The drawing is stretched so that each of its units is as high as a row.
view Threads(posting: Posting, field: Field, marks: Marks, traced: Bib?) {
  rows = field.runners.size + 1

  <svg viewBox="0 0 10 {rows}" preserveAspectRatio="none" style.--rows={rows} aria-hidden="true">
    for i, placing in posting.placed {
      <path
        class.wrong={marks.out_of_order.has(placing.bib)}
        class.traced={traced == some(placing.bib)}
        style.--row={i}
        d={thread(i, field.place_of(placing.bib))}
      />
    }
    // The heading over the unresolved takes up a row.
    for i, lost in posting.unresolved {
      <path
        class="lost"
        class.traced={traced == some(lost.bib)}
        style.--row={posting.placed.size}
        d={thread(posting.placed.size + 1 + i, field.place_of(lost.bib))}
      />
    }
  </svg>
}

fn thread(from_row: Int, to_row: Int) -> Text {
  "M0 {from_row}.5C5 {from_row}.5 5 {to_row}.5 10 {to_row}.5"
}
