// The lane sheets, as the volunteers have written them.
import ./records { Bib, Sheet }

pub view Sheets(sheets: [Sheet], traced: Bib? = none) {
  <div class="sheets">
    for lane, sheet in sheets key lane {
      <section class="sheet" aria-label="Sheet {lane + 1}">
        <h3>"Lane {lane + 1}"</h3>
        <ol>
          for line in sheet key line.bib {
            if line.card is some(card) { <li class="card-line">"Card {card}"</li> }
            <li class.traced={traced == some(line.bib)}>"{line.bib}"</li>
          }
        </ol>
        if sheet.is_empty() { <p>"Nothing written"</p> }
      </section>
    }
  </div>
}
