// The walls, counters, glass and laundry that make up a kitchen.
import ./kitchen { Block }

pub view BlockPatterns() {
  <pattern id="bricks" width="48" height="40" patternUnits="userSpaceOnUse">
    <rect width="48" height="40" fill="#a8503c"/>
    <rect x="12" y="20" width="24" height="20" fill="#b65d45"/>
    <path
      stroke="#7c372e"
      stroke-width="2"
      d="M 0 1 h 48 M 0 21 h 48 M 1 0 v 20 M 25 0 v 20 M 12 20 v 20 M 36 20 v 20"
    />
  </pattern>
  <pattern id="gingham" width="20" height="20" patternUnits="userSpaceOnUse">
    <rect width="20" height="20" fill="#fff"/>
    <path fill="#4f86c6" opacity="0.45" d="M 0 0 h 10 v 20 h -10 z"/>
    <path fill="#4f86c6" opacity="0.45" d="M 0 0 h 20 v 10 h -20 z"/>
  </pattern>
}

// Each of these is drawn from its top left corner.
pub view BlockPicture(block: Block) {
  live width = block.rect.width()
  live height = block.rect.height()

  <g
    class="block"
    data-material={block.material.name}
    transform="translate({block.rect.left} {-block.rect.top})"
  >
    match block.material {
      :brick => <rect class="inked" width={@width} height={@height} fill="url(#bricks)"/>
      :counter => <Counter width={@width} height={@height}/>
      :glass => <Glass width={@width} height={@height}/>
      :laundry => <Laundry width={@width} height={@height}/>
    }
  </g>
}

view Counter(width: Int, height: Int) {
  live doors = if height > 50 { width / 80 } else { 0 }

  <g class="inked">
    <rect width={width} height={height} fill="#2f6f73"/>
    for i in 0..@doors {
      left = i * width / @doors
      <rect
        x={left + 9}
        y="21"
        width={width / @doors - 18}
        height={height - 30}
        rx="4"
        fill="#3d8588"
        stroke-width="1.5"
      />
      <circle cx={left + 22} cy="35" r="3.5" fill="#ffc94d" stroke-width="1.5"/>
    }
    <rect width={width} height="11" rx="2" fill="#d9a066"/>
  </g>
}

view Glass(width: Int, height: Int) {
  <rect
    width={width}
    height={height}
    rx="3"
    fill="#aee6f5"
    fill-opacity="0.7"
    stroke="#2f7f9c"
    stroke-width="2.5"
  />
  for y in 30..height - 30 by 110 {
    <path
      stroke="#fff"
      stroke-width="3"
      d="M 3 {y + 12} l {width - 6} -12 M 3 {y + 22} l {width - 6} -12"
    />
  }
}

view Laundry(width: Int, height: Int) {
  live cloths = max(1, width / 56)
  live cloth_width = F64(width) / F64(@cloths)

  for i in 0..@cloths {
    <g transform="translate({F64(i) * @cloth_width} 0)">
      <path
        class="cloth"
        style.animation-delay="{-i * 700}ms"
        fill="url(#gingham)"
        d="M 0 0 h {@cloth_width} v {height} q {-@cloth_width / 4.0} -7 {-@cloth_width / 2.0} 0 t {-@cloth_width / 2.0} 0 z"
      />
      <path stroke="#b9803f" stroke-width="4" d="M 9 -5 v 12 M {@cloth_width - 9.0} -5 v 12"/>
    </g>
  }
  <path stroke="#7c5a3a" stroke-width="2" d="M 0 0 h {width}"/>
}
