// Drawings of people. Each stands with its feet just below the origin.
import ./field { Runner }

pub view Athlete(runner: Runner, stride: F64 = 0.0) {
  <Person look={runner.bib} stride={stride} class="kit-{runner.school.name}">
    <rect class="bib" x="-10" y="-29" width="20" height="15" rx="2"/>
    <text class="bib-number" y="-17">"{runner.bib}"</text>
  </Person>
}

pub view Official(look: Int, stride: F64 = 0.0) {
  <Person look={look} stride={stride} class="kit-official">
    <path class="reflector" d="M-12 -19h24M-6 -33v14M6 -33v14"/>
  </Person>
}

// `look` picks the skin and the hair, and the children are drawn on the chest.
pub view Person(look: Int, stride: F64, children: view(), ...g) {
  swing = (stride * 8.0).round()
  <g ...>
    <g class="skin-{look * 3 % 5} hair-{look / 2 % 4}">
      <ellipse class="shadow" cy="10" rx="15" ry="4.5"/>
      <path class="limb" d="M-5 -8L{swing - 5.0} 7M5 -8L{5.0 - swing} 7"/>
      <path class="shoe" d="M{swing - 6.0} 9h5M{4.0 - swing} 9h5"/>
      <path class="limb" d="M-12 -30l-4 {14.0 - swing / 2.0}M12 -30l4 {14.0 + swing / 2.0}"/>
      <rect class="shorts" x="-10" y="-14" width="20" height="10" rx="3"/>
      <rect class="vest" x="-12" y="-34" width="24" height="23" rx="6"/>
      children()
      <g class="head"><Head look={look}/></g>
    </g>
  </g>
}

view Head(look: Int) {
  match look % 3 {
    0 => <path class="hair" d="M-7 -49q-11 0 -9 14q7 -2 9 -8z"/>
    1 => <circle class="hair" cx="-1" cy="-46" r="11"/>
    else => {}
  }
  <circle class="face" cy="-43" r="9.5"/>
  <path class="hair" d="M-10 -42a10 10.5 0 1 1 19.5 -5q-9 1 -13 -2q-1 5 -6.5 7z"/>
  <path class="eyes" d="M0 -43v1.5M5.5 -43v1.5"/>
}

// A marker card, centered on the origin.
pub view MarkerCard(number: Int) {
  <rect class="marker" x="-10" y="-13" width="20" height="26" rx="3"/>
  <text class="marker-number" y="5">"{number}"</text>
}
