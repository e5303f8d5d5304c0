// A drawing of each dish, seen from above. Each fits in a circle of radius 22 about the origin.
import ../rules/menu { Dish }

pub view Plated(dish: Dish) {
  <circle r="28" fill="#f4f1ea"/>
  <circle r="22" fill="#e7e2d6"/>
  <Food dish={dish}/>
}

pub view Food(dish: Dish) {
  <g stroke-linecap="round" stroke-linejoin="round">
    match dish {
      :soup => <Soup/>
      :calamari => <Calamari/>
      :prawns => <Prawns/>
      :steak => {
        <g transform="translate(8 10) scale(.7)"><Chips/></g>
        <g transform="translate(-3 -5) scale(.85)"><Steak/></g>
      }
      :burger => <Burger/>
      :salmon => <Salmon/>
      :fish => {
        <g transform="translate(5 9) scale(.75)"><Chips/></g>
        <Fish/>
      }
      :risotto => <Risotto/>
    }
  </g>
}

pub view Steak() {
  <path
    d="M-19 -3C-18 -14 -3 -15 7 -12S22 -4 18 5 6 9 -1 12 -20 9 -19 -3Z"
    fill="#8a4026"
    stroke="#d39a62"
    stroke-width="1.5"
  />
  <path
    d="M-14 4l7 -13M-6 7l9 -16M4 5l7 -12"
    stroke="#3d1a0e"
    stroke-width="2.4"
    stroke-linecap="round"
  />
}

pub view Chips() {
  <g stroke-width="4.2" stroke-linecap="butt">
    <path d="M-15 4l24 -14M-8 14l23 -10M-13 -8l22 18" stroke="#d99a2b"/>
    <path d="M-14 10l27 -14M-4 -14l5 28M-16 -2l31 2" stroke="#f7d064"/>
  </g>
}

view Soup() {
  <circle r="18" fill="#7a4317" stroke="#c9683a" stroke-width="4"/>
  <path d="M-11 -4c2 -9 14 -9 19 -4s3 14 -4 17 -17 -3 -15 -13Z" fill="#f2cf72"/>
  <path d="M-4 -4h2M4 2h1M-4 4h.1" stroke="#b9752a" stroke-width="4"/>
  <path d="M1 -6l4 2M-8 1l2 -1" stroke="#4d8a35" stroke-width="1.6"/>
}

view Calamari() {
  for i, (x, y) in [(-9, -7), (6, -10), (11, 4), (-9, 8), (1, 2)] key i {
    <circle cx={x} cy={y} r="6.5" fill="none" stroke="#b97a2c" stroke-width="5"/>
    <circle cx={x} cy={y} r="6.5" fill="none" stroke="#efc374" stroke-width="3.2"/>
  }
}

view Prawns() {
  for turn in [0, 120, 240] {
    <g transform="rotate({turn}) translate(0 -10)" fill="none">
      <path d="M-7 3a7 7 0 1 1 13 2" stroke="#f0764b" stroke-width="6"/>
      <path
        d="M-7 3a7 7 0 1 1 13 2"
        stroke="#ffd2b8"
        stroke-width="5"
        stroke-dasharray="1 4"
        stroke-linecap="butt"
      />
      <path d="M-1 4l2 1" stroke="#4d8a35" stroke-width="2"/>
    </g>
  }
}

view Burger() {
  <circle r="17" fill="#56291a" stroke="#6db344" stroke-width="6" stroke-dasharray="2 6.9"/>
  <rect x="-14" y="-14" width="28" height="28" rx="2" fill="#ffc226" transform="rotate(20)"/>
  <circle r="15" fill="#d4873a"/>
  <path
    d="M-7 -6l2 -1M2 -9l2 1M7 -1l1 2M-1 -1l2 0M-8 4l1 2M1 8l2 -1"
    stroke="#fff1d2"
    stroke-width="1.7"
  />
}

view Salmon() {
  <g transform="rotate(-25)">
    <path d="M-15 11h30M-11 15h22" stroke="#5c9e3d" stroke-width="3"/>
    <rect x="-18" y="-11" width="36" height="19" rx="6" fill="#f58560"/>
    <path
      d="M-12 -9l4 7 -4 8M-4 -9l4 7 -4 8M4 -9l4 7 -4 8M12 -8l3 6 -3 7"
      fill="none"
      stroke="#ffd3bd"
      stroke-width="1.3"
    />
  </g>
}

view Fish() {
  <path
    d="M-20 3C-16 -13 6 -20 18 -11 16 0 -6 9 -20 3Z"
    fill="#dc9a3c"
    stroke="#a8651d"
    stroke-width="1.5"
  />
  <path d="M-11 -1l3 -2M-3 -8l3 -1M0 -2l3 -1M8 -10h3" stroke="#f8d78c" stroke-width="2"/>
}

view Risotto() {
  <circle r="16" fill="#efd98f" stroke="#dfc272" stroke-width="5" stroke-dasharray="1 4"/>
  <path d="M-9 -5l3 -2M5 7l3 -1M5 -8l2 2" stroke="#8a5a36" stroke-width="5"/>
  <path
    d="M-7 7h.1M0 0h.1M10 0h.1M-1 -11h.1M-1 11h.1M-12 1h.1"
    stroke="#62a83e"
    stroke-width="3.6"
  />
}
