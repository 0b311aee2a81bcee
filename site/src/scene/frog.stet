// A frog that faces the player, with its feet at the origin. `call` is 1 as it sings a note, and
// dies away to 0.
pub view Frog(skin: Literal, throat: Literal, call: F64, children: view()) {
  <g fill={skin} stroke="#1b1a17" stroke-width="2.5" stroke-linecap="round" stroke-linejoin="round">
    for side in [-1, 1] {
      <path transform="scale({side} 1)" d="M18-20C34-48 56-30 38-6l14 3-8 3 4 4H18Z"/>
    }
    <path d="M-27-34C-34 12 34 12 27-34Z"/>
    <ellipse cy="-15" rx="15" ry="13" fill={throat} stroke="none"/>
    for side in [-1, 1] {
      <path transform="scale({side} 1)" d="M24-26q1 14-5 23l6 6-8-1-3 3-3-4-6 1 7-7q3-8 1-16"/>
    }
    <g transform="translate(0 {-7.0 * call})">
      <path d="M-30-56a13 13 0 1 1 23-7h14a13 13 0 1 1 23 7C48-16-48-16-30-56Z"/>
      for side in [-1, 1] {
        <circle cx={19 * side} cy="-65" r="8" fill="#fffbe8" stroke="none"/>
        <ellipse cx={18 * side} cy="-65" rx="5" ry={5.0 - 3.5 * call} fill="#1b1a17" stroke="none"/>
      }
      <ellipse
        class="throat"
        cy={-33.0 + 12.0 * call}
        rx={12.0 + 17.0 * call}
        ry={4.0 + 16.0 * call}
        fill={throat}
        stroke-opacity={min(4.0 * call, 1.0)}
      />
      <path d="M-25-47Q0-34 25-47M-4-53h0M4-53h0" fill="none"/>
      children()
    </g>
  </g>
}
