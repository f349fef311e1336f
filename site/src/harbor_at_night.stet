// The drawing beside the sign-in form: a visitor lying in a berth whose owner is away.
pub view HarborAtNight() {
  <svg viewBox="0 0 320 170" aria-hidden="true" fill="none" stroke-linecap="round">
    <path d="M286 10a18 18 0 1 0 18 25 15 15 0 0 1-18-25z" fill="#f6d684"/>
    <path d="M20 30h0M84 12h0M122 44h0M206 16h0M232 52h0" stroke="#d3e4f3" stroke-width="2.5"/>
    <Yacht x={55} color="#e8f1f9"/>
    <Yacht x={160} color="#e9b949"/>
    <path d="M4 112v34M107 112v34M213 112v34M316 112v34" stroke="#a9835a" stroke-width="6"/>
    <g stroke="#6ea6d6" stroke-width="2">
      <path d="M0 146q10-8 20 0t20 0 20 0 20 0 20 0 20 0 20 0 20 0 20 0 20 0 20 0 20 0 20 0 20 0 20 0 20 0"/>
      <path d="M40 162q10-8 20 0t20 0 20 0M180 162q10-8 20 0t20 0 20 0 20 0" opacity="0.5"/>
    </g>
  </svg>
}

view Yacht(x: Int, color: Literal) {
  <g transform="translate({x} 0)" fill={color}>
    <path d="M-40 124h80q-8 18-22 18h-40q-12 0-18-18z"/>
    <path d="M-3 36v82h-32zM3 52l31 66h-31z" opacity="0.9"/>
  </g>
}
