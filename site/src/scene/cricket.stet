// A cricket that faces left, with its feet at the origin. It sings by raising its wings.
pub view Cricket(shell: Literal, wing: Literal, call: F64) {
  <g
    fill={shell}
    stroke="#1b1a17"
    stroke-width="2.5"
    stroke-linecap="round"
    stroke-linejoin="round"
  >
    <path
      d="M-31-52q-8-24-28-22M-26-53q2-26 22-29"
      transform="rotate({14.0 * call} -28 -50)"
      fill="none"
    />
    <path d="M-20-24l-12 10 2 14h-7M-8-20l-5 9 4 11h-7" fill="none" stroke-width="3.5"/>
    <path d="M-14-38Q24-44 46-22Q20-4-14-18Z"/>
    <path
      d="M-10-38Q22-56 48-34Q20-22-10-38Z"
      transform="rotate({-44.0 * call} -10 -38)"
      fill={wing}
    />
    <path
      d="M-10-38Q24-50 52-28Q18-18-10-38L36-31"
      transform="rotate({-22.0 * call} -10 -38)"
      fill={wing}
    />
    <rect x="-22" y="-44" width="20" height="28" rx="8"/>
    <path d="M32-52L42 0h9" fill="none" stroke-width="3.5"/>
    <path d="M4-16Q0-34 32-54Q26-14 4-16Z"/>
    <ellipse cx="-30" cy="-37" rx="16" ry="18"/>
    <circle cx="-33" cy="-42" r="7.5" fill="#fffbe8" stroke-width="1.5"/>
    <ellipse cx="-34" cy="-42" rx="4" ry={4.0 - 2.8 * call} fill="#1b1a17" stroke="none"/>
    <path d="M-40-29q7 5 13-1" fill="none"/>
  </g>
}
