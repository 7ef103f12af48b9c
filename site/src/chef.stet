// The chef. He's drawn around his middle, looking to the right.
import ./boiler { Jets, Pressure }
import ./flight { Body, Facing }
import ./shift { Stance }

pub view Chef(body: Body, stance: Stance, pressure: Pressure, jets: Jets) {
  live place = "translate({body.x.to_fixed(1)} {(-body.y).to_fixed(1)})"

  if stance == :flying {
    <g transform={@place}><SteamBar pressure={pressure}/></g>
  }
  if body.speed_y < 0.0 and body.landing_fault() is not none {
    <path
      class="crash-warning"
      transform={@place}
      d="M -14 52 l 14 10 l 14 -10 M -14 66 l 14 10 l 14 -10"
    />
  }
  <g
    class="chef inked"
    data-facing={body.facing.name}
    transform="{@place} rotate({body.lean.to_degrees().to_fixed(1)})"
  >
    <g class="pose" class.flat={stance is :crashed(_)} class.cheering={stance == :served}>
      <Uniform is_flying={stance == :flying}/>
      <g transform="translate(0 -6)">
        <Head
          pressure={pressure}
          facing={body.facing}
          jets={jets}
          is_dazed={stance is :crashed(_)}
        />
      </g>
    </g>
  </g>
}

view Uniform(is_flying: Bool) {
  <g class="legs" class.dangling={is_flying} fill="#33202a">
    <path d="M -5 28 v 6 h -12 q 1 -5 7 -4 z"/>
    <path d="M 5 28 v 6 h 12 q -1 -5 -7 -4 z"/>
  </g>
  <path fill="#fff" d="M -13 12 q -8 12 -2 18 h 30 q 6 -6 -2 -18 z"/>
  <circle fill="#f6c39a" cx="-20" cy={if is_flying { 17 } else { 24 }} r="4"/>
  <circle fill="#f6c39a" cx="20" cy={if is_flying { 17 } else { 24 }} r="4"/>
  <path fill="#c8362b" stroke-width="1.5" d="M -11 15 h 22 l -9 6 l 3 6 h -10 l 3 -6 z"/>
}

// A small copy of the gauge, so that the player needn't look away from him in flight.
view SteamBar(pressure: Pressure) {
  <rect fill="#33202a" x="-28" y="-88" width="56" height="11" rx="5"/>
  <rect
    class="steam-left"
    class.calm={pressure <= boiler.calm}
    x="-25"
    y="-85"
    width={F64(boiler.psi(pressure)) / 2.0}
    height="5"
    rx="2"
  />
}

pub view Head(pressure: Pressure, facing: Facing, jets: Jets, is_dazed: Bool = false) {
  live heat = F64(pressure) / F64(boiler.full)
  live hue = (27.0 - 29.0 * @heat).round()
  live lightness = (79.0 - 23.0 * @heat).round()

  <g class="head" class.fuming={@heat > 0.97}>
    <g fill="hsl({@hue} 84% {@lightness}%)">
      <Ear side={-1} is_blowing={jets.left > 0}/>
      <Ear side={1} is_blowing={jets.right > 0}/>
      <path d="M -19 -17 h 38 q 10 36 -19 36 q -29 0 -19 -36 z"/>
    </g>
    <g transform="scale({facing.sign} 1) translate(4 0)">
      <Face heat={@heat} is_dazed={is_dazed}/>
    </g>
    <g class="hat" fill="#fff">
      <path d="M -16 -23 v -9 a 10 10 0 1 1 6 -18 a 12 12 0 0 1 20 0 a 10 10 0 1 1 6 18 v 9 z"/>
      <path stroke="#d9cfd0" stroke-width="2" d="M -7 -27 v -11 M 0 -27 v -14 M 7 -27 v -11"/>
      <rect x="-20" y="-24" width="40" height="8" rx="2"/>
    </g>
  </g>
}

view Ear(side: Int, is_blowing: Bool) {
  <g transform="scale({side} 1)">
    if is_blowing {
      <path
        class="jet"
        data-side={side}
        d="M 27 0 q 22 10 20 46 q -5 -3 -7 8 q -5 -9 -9 -3 q 2 -28 -7 -47 z"
      />
    }
    <ellipse cx="25" cy="-1" rx={if is_blowing { 8 } else { 6 }} ry="8"/>
    <ellipse
      fill="#33202a"
      stroke="none"
      cx="26"
      cy="0"
      rx={if is_blowing { 3.5 } else { 1.2 }}
      ry="3.5"
    />
  </g>
}

// `heat` runs from 0 when he's empty to 1 when he's full.
view Face(heat: F64, is_dazed: Bool) {
  live scowl = (heat * 8.0 - 1.5).round()

  if is_dazed {
    <path stroke-width="2" d="M -11 -10 l 6 6 m 0 -6 l -6 6 M 4 -10 l 6 6 m 0 -6 l -6 6"/>
  } else {
    for x in [-7, 7] {
      <circle fill="#fff" stroke-width="1.3" cx={x} cy="-6" r="5"/>
      <circle fill="#33202a" stroke="none" cx={x + 2} cy="-6" r="2.2"/>
    }
    <path stroke-width="3.5" d="M -13 -13 l 10 {@scowl} M 13 -13 l -10 {@scowl}"/>
  }
  if heat > 0.25 {
    <rect fill="#fff" stroke-width="1.5" x="-6" y="9" width="12" height="6" rx="2"/>
  } else {
    <path fill="none" stroke-width="1.8" d="M -5 12 q 5 4 10 0"/>
  }
  <path
    fill="#33202a"
    stroke-width="1.5"
    d="M 1 3 q 7 -2 11 2 q 4 2 6 -4 q 1 10 -9 9 q -6 0 -8 -4 q -2 4 -8 4 q -10 1 -9 -9 q 2 6 6 4 q 4 -4 11 -2 z"
  />
  <ellipse fill="#e8705f" stroke-width="1.5" cx="2" cy="1" rx="5" ry="4"/>
}
