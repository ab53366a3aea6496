// The sand and the rocks. They have an svg of their own, so that a run doesn't repaint them.
import ../drawing/relief { Relief }
import ../rules/desert { Desert, Rock, height, width }
import ../rules/spot { Spot }
import ../state/camera

pub view Scenery(desert: Desert) {
  live relief = Relief(desert.dunes)

  <svg class="scenery" viewBox="0 0 {camera.width} {camera.height}" aria-hidden="true">
    <defs>
      <linearGradient id="sand" x2="1" y2="1">
        <stop offset="0" stop-color="#efb46c"/>
        <stop offset="1" stop-color="#e2955a"/>
      </linearGradient>
      <filter id="soften"><feGaussianBlur stdDeviation="4"/></filter>
      <clipPath id="lee"><path d={@relief.lee}/></clipPath>
    </defs>
    <g transform={camera.ground}>
      <g class="sunlight"><Washes terraces={@relief.terraces}/></g>
      <g class="shade" clip-path="url(#lee)"><Washes terraces={@relief.terraces}/></g>
      <path class="contours" d={@relief.terraces[2..].join("")}/>
    </g>
    for i, rock in desert.rocks key i { <Boulder rock={rock}/> }
    <Plinth spot={desert.start}/>
  </svg>
}

// Faint washes of color, which deepen toward the crests, where more of them overlap.
view Washes(terraces: List<Text>) {
  <rect width={width} height={height} fill="url(#sand)"/>
  <g filter="url(#soften)">
    for i, terrace in terraces key i { <path d={terrace}/> }
  </g>
}

// It's drawn with a radius of 10. Its size also picks its tilt, so that no two look the same.
view Boulder(rock: Rock) {
  <g class="rock" transform="{camera.standing_at(rock.spot)} scale({F64(rock.radius) / 10.0})">
    <path class="rock-shadow" d="M -7 7 L 4 -7 L 17 1 L 20 7 L 15 12 L 2 11 Z"/>
    <g transform="rotate({rock.radius * 17 % 50 - 25})">
      <path fill="#94553f" d="M -10 1 L -8 -6 L -2 -10 L 6 -8 L 10 -1 L 8 7 L 1 10 L -7 7 Z"/>
      <path fill="#5f3438" d="M 6 -8 L 10 -1 L 8 7 L 1 10 L 0 1 L 5 -3 Z"/>
      <path fill="#bd7950" d="M -10 1 L -8 -6 L -5 -6 L -5 -1 L -7 7 Z"/>
      <path fill="#dc9d6b" d="M -8 -6 L -2 -10 L 6 -8 L 5 -3 L 0 1 L -5 -1 Z"/>
    </g>
  </g>
}

view Plinth(spot: Spot) {
  <g transform={camera.standing_at(spot)}>
    <circle class="rock-shadow" cx="3" cy="3" r="21"/>
    <circle class="plinth" r="20"/>
    <circle class="plinth-pattern" r="16"/>
  </g>
}
