// The finish photograph, as a print.
import widgets/shortcuts { KeyCaps, Keys }
import ./camera { Photograph, Subject }
import ./chutes { Chutes }
import ./close_finish { CloseFinish, beats_to_call }
import ./keys { lower_key, upper_key }
import ./people
import ./presses { RaceButton }
import ./records { Bib }
import ./session

const line_x = 150
const zoom = 1.25

// This is how far the front of a vest is from its wearer's middle, once it's enlarged.
const chest = 15

pub view Print(photo: Photograph) {
  <svg
    class="print"
    viewBox="0 0 240 164"
    preserveAspectRatio="xMidYMid slice"
    role="img"
    aria-label={describe(photo)}
  >
    <rect class="track" width="240" height="164"/>
    <rect class="beyond" x={line_x} width="90" height="164"/>
    for mark in 1..=14 { <path class="grid" d="M{line_x - 10 * mark} 0v164"/> }
    <Sitter subject={photo.upper} y={70}/>
    <Sitter subject={photo.lower} y={147}/>
    <path class="line" d="M{line_x} 0v164"/>
    <text class="legend" x="198" y="86">"FINISH ›"</text>
  </svg>
}

view Sitter(subject: Subject, y: Int) {
  <g
    class="sitter"
    transform="translate({line_x - chest - subject.short_of_line} {y}) scale({zoom})"
  >
    <path class="blur" d="M-24 -28h-26M-22 -19h-38M-24 -10h-22"/>
    <people.Athlete runner={subject.runner} stride={-0.8}/>
  </g>
}

fn describe(photo: Photograph) -> Text { "{position(photo.upper)}, and {position(photo.lower)}" }

fn position(subject: Subject) -> Text {
  "{subject.runner.bib} is {if subject.short_of_line == 0 { "on" } else { "short of" }} the line"
}

// The photograph that's waiting for a call, with a button beside each of its runners.
pub view PhotoCall(chutes: Chutes, finish: CloseFinish) {
  photo = chutes.photograph(finish)
  is_ready = chutes.is_ready_for_call()
  behind = chutes.close_finishes.count(it => it.awaits_call(chutes.beat)) - 1

  <section class="call" aria-label="Photo finish">
    <Print photo={photo}/>
    if behind > 0 { <b class="more">"{behind} more waiting"</b> }
    <div class="choices">
      <Choice bib={photo.upper.runner.bib} keys={upper_key} is_ready={is_ready}/>
      <b>"Who was first?"</b>
      <Choice bib={photo.lower.runner.bib} keys={lower_key} is_ready={is_ready}/>
    </div>
    <div class="fuse" style.width="{100 * (finish.until - chutes.beat) / beats_to_call}%"></div>
  </section>
}

view Choice(bib: Bib, keys: Keys, is_ready: Bool) {
  <RaceButton
    class="plain"
    aria-label="{bib} was first"
    aria-disabled={not is_ready}
    is_ready={is_ready}
    on.press={session.give(:call_first(bib))}
  >
    "{bib}"
    <KeyCaps keys={keys}/>
  </RaceButton>
}
