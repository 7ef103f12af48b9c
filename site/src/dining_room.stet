// The dining room at the top of the tower, and its guests.
import ./kitchen { Kitchen, width }
import ./shift { Stance }

pub type Mood = waiting | shocked | delighted

pub table mood_for(stance: Stance) -> Mood {
  :served      => :delighted
  :boiled_over => :shocked
  else         => :waiting
}

pub view DiningRoom(layout: Kitchen, mood: Mood) {
  live floor = layout.dining_room
  live middle = (@floor.left + @floor.right) / 2
  live height = layout.height - @floor.y

  <g class="dining-room {mood.name}" transform="translate(0 {-@floor.y})">
    <pattern id="stripes" width="56" height="10" patternUnits="userSpaceOnUse">
      <rect fill="#6d2740" width="56" height="10"/>
      <rect fill="#7b3049" width="28" height="10"/>
    </pattern>
    <rect fill="url(#stripes)" y={-@height} width={width} height={@height + 30}/>
    <g transform="translate({width - @middle} {-@height})"><Chandelier/></g>
    <text class="sign" x={@middle} y="-232">"Dining Room"</text>
    <text class="sign small" x={@middle} y="-202">"Calm chefs only, please"</text>
    <g transform="translate({@middle - 105} 0)">
      <Table mood={mood} first={:duchess} second={:critic}/>
    </g>
    <g transform="translate({@middle + 105} 0)">
      <Table mood={mood} first={:poet} second={:aunt}/>
    </g>
  </g>
}

// This is drawn over the floor, to show where he has to land.
pub view Carpet(layout: Kitchen) {
  live floor = layout.dining_room

  <rect
    class="inked"
    fill="#e03b3b"
    x={@floor.left}
    y={-@floor.y - 1}
    width={@floor.right - @floor.left}
    height="13"
  />
  <path
    stroke="#ffc94d"
    stroke-width="3"
    stroke-dasharray="3 7"
    d="M {@floor.left + 5} {-@floor.y + 6} H {@floor.right - 3}"
  />
}

view Chandelier() {
  <circle fill="#ffd98a" opacity="0.12" cy="90" r="88"/>
  <path
    fill="none"
    stroke="#e0b354"
    stroke-width="4"
    d="M 0 0 v 118 M -60 88 q 6 44 60 24 q 54 20 60 -24 M -28 88 q 2 24 28 22 q 26 2 28 -22"
  />
  for x in [-60, -28, 28, 60] {
    <g transform="translate({x} 90)"><Candle/></g>
  }
}

view Candle() {
  <rect fill="#fff7e6" x="-3" y="-18" width="6" height="18"/>
  <path fill="#ffc94d" d="M 0 -19 q -8 -5 0 -15 q 8 10 0 15 z"/>
}

table Guest | skin: Literal | hair: Literal | clothes: Literal | has_bun: Bool {
  duchess   | "#f6d2b5"     | "#d9d4e8"     | "#4f86c6"        | true
  critic    | "#c68a5e"     | "#2a1c1c"     | "#2f3450"        | false
  poet      | "#f2c29b"     | "#c9622e"     | "#3f8f68"        | false
  aunt      | "#8d5a3b"     | "#2a1c1c"     | "#f0b23e"        | true
}

view Table(mood: Mood, first: Guest, second: Guest) {
  <g transform="translate(-58 0)"><Diner guest={first} mood={mood}/></g>
  <g transform="translate(58 0) scale(-1 1)"><Diner guest={second} mood={mood}/></g>
  <path fill="#e9dbd3" d="M -40 -44 h 80 l 5 44 h -90 z"/>
  <g transform="translate(0 -44)"><Candle/></g>
}

view Diner(guest: Guest, mood: Mood) {
  <path fill="none" stroke="#c99a4b" stroke-width="5" d="M -22 -72 v 72 M -22 -22 h 34 v 22"/>
  <g class="diner">
    <path fill={guest.clothes} d="M -17 -24 q -2 -40 17 -40 q 19 0 17 40 z"/>
    if guest.has_bun { <circle fill={guest.hair} cx="-8" cy="-98" r="10"/> }
    <circle fill={guest.hair} cx="-3" cy="-80" r="17"/>
    <circle fill={guest.skin} cx="2" cy="-76" r="15"/>
    <g fill="none" stroke="#33202a" stroke-width="2" stroke-linecap="round">
      match mood {
        :waiting => <path d="M -3 -79 h 4 M 8 -79 h 4 M 1 -69 h 8"/>
        :shocked => <path d="M -1 -83 v 4 M 10 -83 v 4 M 5 -74 a 3 4 0 1 0 0.1 0"/>
        :delighted => <path d="M -4 -78 q 3 -5 6 0 M 7 -78 q 3 -5 6 0 M -1 -72 q 6 8 12 0"/>
      }
    </g>
  </g>
}
