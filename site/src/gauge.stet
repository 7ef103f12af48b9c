// The pressure gauge.
import ./boiler { Pressure }

// The dial runs clockwise through three quarters of a circle, from 0 to 100 psi.
fn degrees_for(psi: F64) -> F64 { psi * 2.7 - 135.0 }

pub view Gauge(pressure: Pressure) {
  live psi = boiler.psi(pressure)
  live needle = degrees_for(F64(pressure) / F64(boiler.units_per_psi))
  live is_calm = pressure <= boiler.calm

  <div
    class="gauge"
    role="meter"
    aria-label="Pressure"
    aria-valuemin="0"
    aria-valuemax="100"
    aria-valuenow={@psi}
  >
    <svg viewBox="-100 -100 200 200" aria-hidden="true">
      <circle class="inked" fill="#d99a4e" r="97"/>
      <circle class="inked" fill="#fff7e6" r="85"/>
      <path class="band" stroke="#f0913a" pathLength="100" d="M -48 48 A 68 68 0 1 1 48 48"/>
      <path
        class="band"
        stroke="#4fae76"
        pathLength="100"
        stroke-dasharray="{boiler.psi(boiler.calm)} 100"
        d="M -48 48 A 68 68 0 1 1 48 48"
      />
      <path
        class="band"
        stroke="#c8362b"
        pathLength="100"
        stroke-dasharray="0 75 25"
        d="M -48 48 A 68 68 0 1 1 48 48"
      />
      for mark in 0..=100 by 5 {
        <path
          stroke="#33202a"
          stroke-width="2"
          d="M 0 -77 v {if mark % 25 == 0 { 24 } else { 7 }}"
          transform="rotate({degrees_for(F64(mark))})"
        />
      }
      <g class="needle" transform="rotate({@needle.to_fixed(1)})">
        <path class="inked" fill="#33202a" d="M -4 10 L 0 -70 L 4 10 z"/>
      </g>
      <circle class="inked" fill="#d99a4e" r="9"/>
      <text class="reading" y="58">"{@psi}"</text>
      <text class="temper" class.calm={@is_calm} y="74">
        if @is_calm { "CALM" } else { "ANGRY" }
      </text>
    </svg>
  </div>
}
