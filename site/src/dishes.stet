// Each dish, ruined and saved. A dish stands on the origin, and is about 80 wide and 70 high.
import ./kitchen { Dish }

pub view DishPicture(dish: Dish, is_ruined: Bool) {
  <g class="inked">
    match dish {
      :toast => <Toast is_ruined={is_ruined}/>
      :sundae => <Sundae is_ruined={is_ruined}/>
      :souffle => <Souffle is_ruined={is_ruined}/>
      :cake => <Cake is_ruined={is_ruined}/>
      :soup => <Soup is_ruined={is_ruined}/>
      :sauce => <Sauce is_ruined={is_ruined}/>
      :roast => <Roast is_ruined={is_ruined}/>
    }
  </g>
}

view Toast(is_ruined: Bool) {
  if is_ruined { <Smoke y={-48}/> }
  <path
    fill={if is_ruined { "#3d2a26" } else { "#f0b95c" }}
    d="M -15 -28 v -13 q -7 -12 15 -12 q 22 0 15 12 v 13 z"
  />
  <path fill="#cfd8dc" d="M -26 -1 v -19 q 0 -12 12 -12 h 28 q 12 0 12 12 v 19 z"/>
  <path stroke="#fff" d="M -19 -10 v -10 q 0 -5 5 -5"/>
  <path stroke-width="4" d="M 26 -17 h 6"/>
  <circle fill="#c8362b" stroke-width="1.5" cx="13" cy="-11" r="4"/>
}

view Sundae(is_ruined: Bool) {
  if not is_ruined {
    <circle fill="#8a5236" cx="-11" cy="-39" r="12"/>
    <circle fill="#fff4d6" cx="11" cy="-39" r="12"/>
    <circle fill="#f79ac0" cy="-52" r="12"/>
    <circle fill="#c8362b" cy="-67" r="4.5"/>
  }
  <path
    fill="#d5f1f7"
    d="M -24 -35 h 48 q -2 19 -20 21 v 8 l 9 5 h -26 l 9 -5 v -8 q -18 -2 -20 -21 z"
  />
  if is_ruined {
    <path
      fill="#f79ac0"
      d="M -25 -35 q 25 -12 50 0 v 17 q -4 6 -7 0 v -8 q -8 6 -14 0 q -5 14 -10 0 q -6 4 -11 0 v 12 q -4 6 -8 0 z"
    />
    <circle class="drip" fill="#f79ac0" stroke-width="1.5" cx="22" cy="-13" r="3"/>
    <path fill="#f79ac0" d="M 8 -1 q 14 -9 36 0 z M -40 -1 q 14 -8 26 0 z"/>
    <circle fill="#c8362b" cx="36" cy="-8" r="4.5"/>
  }
}

view Souffle(is_ruined: Bool) {
  if is_ruined {
    <path
      class="sigh"
      fill="#a58660"
      d="M -24 -24 q -11 -6 -3 -15 q 6 -3 11 5 q 8 9 17 6 q 9 1 15 -6 q 6 -7 11 -2 q 6 8 -3 12 z"
    />
    <path class="wisp" d="M 0 -38 q -8 -6 0 -11 q 8 -5 0 -11"/>
  } else {
    <path fill="#f5cd73" d="M -22 -24 l -2 -26 h 48 l -2 26 z"/>
    <path fill="#d98f3d" d="M -26 -48 q -5 -19 26 -19 q 31 0 26 19 q -26 5 -52 0 z"/>
  }
  <path fill="#fff" d="M -26 -25 h 52 l -4 24 h -44 z"/>
  <path
    stroke="#9db8c6"
    stroke-width="2"
    d="M -15 -19 v 13 M -5 -19 v 13 M 5 -19 v 13 M 15 -19 v 13"
  />
}

view Cake(is_ruined: Bool) {
  if is_ruined {
    <path fill="#8a5236" d="M -32 -5 q -6 -16 4 -22 q 22 12 50 6 q 10 6 10 16 z"/>
    <g class="sigh"><g transform="rotate(24 0 -28)"><Tier width={40} y={-24}/></g></g>
    <g transform="rotate(-112 -38 -13)"><Tier width={22} y={-4} x={-38}/></g>
    <path fill="#fde3ec" d="M 16 -1 q 2 -14 12 -9 q 6 -6 10 2 q 10 0 12 7 z"/>
    <circle fill="#c8362b" cx="54" cy="-6" r="4.5"/>
  } else {
    <Tier width={60} y={-5}/>
    <Tier width={42} y={-24}/>
    <Tier width={24} y={-43}/>
    <circle fill="#c8362b" cy="-67" r="4.5"/>
  }
  <path fill="#fff" d="M -38 -6 h 76 l -8 5 h -60 z"/>
}

view Tier(width: Int, y: Int, x: Int = 0) {
  <rect fill="#8a5236" x={x - width / 2} y={y - 19} width={width} height="19" rx="3"/>
  <rect
    fill="#fde3ec"
    stroke-width="2"
    x={x - width / 2 - 2}
    y={y - 20}
    width={width + 4}
    height="9"
    rx="4.5"
  />
}

view Soup(is_ruined: Bool) {
  <path fill="none" stroke-width="4" d="M -26 -32 h -8 v 8 h 8 M 26 -32 h 8 v 8 h -8"/>
  <path fill="#9fb0ba" d="M -27 -40 h 54 v 33 q 0 6 -6 6 h -42 q -6 0 -6 -6 z"/>
  if is_ruined {
    <path
      fill="#9cc74a"
      d="M -29 -38 q -3 -13 10 -11 q 7 -10 17 -3 q 11 -8 17 2 q 16 -2 14 12 v 20 q -4 7 -8 0 v -10 q -6 -5 -10 3 q -4 7 -8 -2 q -6 -6 -12 0 v 16 q -5 7 -9 0 v -16 q -9 2 -11 -11 z"
    />
    <path fill="#9cc74a" d="M 20 -1 q 12 -9 30 0 z"/>
    <circle class="drip" fill="#9cc74a" stroke-width="1.5" cx="26" cy="-12" r="3"/>
    <g class="clatter"><Lid y={-55}/></g>
  } else {
    <Lid y={-40}/>
    <path class="wisp" d="M 18 -52 q -7 -6 0 -11 q 7 -5 0 -11"/>
  }
}

view Lid(y: Int) {
  <circle fill="#c8362b" cy={y - 10} r="4"/>
  <path fill="#cfd8dc" d="M -30 {y} q 30 -16 60 0 z"/>
}

view Sauce(is_ruined: Bool) {
  if is_ruined {
    <Smoke y={-66}/>
    <Flames y={-28}/>
  } else {
    <path stroke="#8a5236" stroke-width="5" d="M -4 -28 l -16 -26"/>
    <ellipse fill="#ffd76a" cy="-30" rx="24" ry="6"/>
    <path class="wisp" d="M 8 -42 q -7 -6 0 -11 q 7 -5 0 -11"/>
  }
  <path stroke-width="6" d="M 26 -25 l 28 -8"/>
  <path
    fill={if is_ruined { "#8c4a2c" } else { "#e0854a" }}
    d="M -27 -30 h 54 v 16 q 0 8 -8 8 h -38 q -8 0 -8 -8 z"
  />
  <path stroke="#f7c59a" d="M -20 -23 v 8"/>
  <rect fill="#4a4550" x="-31" y="-6" width="62" height="5" rx="2"/>
}

view Roast(is_ruined: Bool) {
  if is_ruined {
    <Smoke y={-66}/>
    <Flames y={-26}/>
  }
  <path fill="#fff" d="M 20 -26 l 12 -12 a 4 4 0 1 1 6 -2 a 4 4 0 1 1 -2 6 l -12 12 z"/>
  <g fill={if is_ruined { "#4a302a" } else { "#d98f3d" }}>
    <path d="M -31 -7 q -4 -31 27 -31 q 30 0 31 31 z"/>
    <path d="M 26 -27 q 0 18 -18 16 q -13 -5 -4 -14 q 8 -6 22 -2 z"/>
  </g>
  if not is_ruined {
    <path fill="#5fae5a" stroke-width="1.5" d="M -38 -7 q 0 -13 9 -7 q 9 -5 10 7 z"/>
  }
  <path fill="#fff" d="M -42 -7 h 84 l -9 6 h -66 z"/>
}

view Flames(y: Int) {
  <g transform="translate(0 {y})">
    <path
      class="flame"
      fill="#f0582b"
      d="M -25 0 q -10 -18 2 -32 q 1 10 7 12 q -3 -22 16 -38 q -1 17 10 27 q 6 -4 6 -13 q 18 22 9 44 z"
    />
    <path
      class="flame inner"
      fill="#ffc94d"
      stroke="none"
      d="M -14 0 q -6 -12 2 -17 q 3 4 5 3 q 0 -12 7 -19 q 3 14 10 18 q 8 6 4 15 z"
    />
  </g>
}

view Smoke(y: Int) {
  for i in 0..3 {
    <circle class="smoke" style.animation-delay="{-i * 600}ms" cx={i * 9 - 9} cy={y} r="9"/>
  }
}
