// Each fault has a beetle of its own color, which is only an outline until it's caught.
const hues = [8, 152, 215, 38, 282, 182, 335, 88]

pub view Beetle(fault: Size = 0, is_caught: Bool = true) {
  <svg class="beetle" class.loose={not is_caught} viewBox="0 0 48 48" aria-hidden="true">
    <path
      class="legs"
      d="M21 9q-1-5-6-6M27 9q1-5 6-6M14 22l-6-2-3-5M34 22l6-2 3-5M12 29H7l-4 3M36 29h5l4 3M14 37l-5 3-1 5M34 37l5 3 1 5"
    />
    <path class="head" d="M17 16a7 8 0 0 1 14 0z"/>
    <ellipse
      class="wings"
      cx="24"
      cy="30"
      rx="12.5"
      ry="15"
      fill="hsl({hues[fault % hues.size]} 66% 50%)"
    />
    <path class="legs" d="M24 15v30"/>
    if is_caught {
      <g class="head">
        <circle cx="18.5" cy="26" r="2.2"/>
        <circle cx="29.5" cy="26" r="2.2"/>
        <circle cx="19" cy="35" r="1.8"/>
        <circle cx="29" cy="35" r="1.8"/>
      </g>
    }
  </svg>
}
