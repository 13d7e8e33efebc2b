// What furnishes each place. Everything is drawn around the middle of its cell, with the floor
// at 20.
import ../rules/level { Level }
import ./geometry { at }

pub view Furniture(level: Level) {
  for place in level.places() key place {
    <g class="furniture" transform={at(level.cell_of(place))}>
      match place {
        :entrance => <Signpost/>
        :larder => <Larder/>
        :library => <Bookcase/>
        :treasury => <Chest/>
        :den => <Straw/>
        :pool => <Pool/>
        :lair => <Hoard/>
        :crypt => <Coffin/>
      }
    </g>
  }
}

pub view Nameplates(level: Level) {
  for place in level.places() key place {
    <text class="nameplate" transform={at(level.cell_of(place))} y="46">{place.label}</text>
  }
}

view Signpost() {
  <path fill="#7a5230" d="M-28 20v-46h4v46z"/>
  <path fill="#b98a4e" d="M-40-24h26l7 7-7 7h-26z"/>
}

view Larder() {
  <path fill="#7a5230" d="M-18-22h46v4h-46z"/>
  <path fill="#f2c14e" d="M-14-22v-8l18-5v13z"/>
  <path fill="#c8643c" d="M10-22v-10l3-3v-4h6v4l3 3v10z"/>
  <path fill="#ff8a2b" d="M-8 20l3-8 5 4 4-6 5 10z"/>
  <path fill="#3b3a48" d="M-15-5h30c5 22-35 22-30 0z"/>
  <ellipse fill="#d9823b" cy="-5" rx="15" ry="4"/>
  <path fill="#9a6636" d="M20 20q-4-12 0-24h16q4 12 0 24zM18 3h20M18 13h20"/>
}

view Bookcase() {
  <path fill="#5b3a22" d="M-18 20v-66h56v66z"/>
  for shelf in 0..3 {
    <g transform="translate({shelf * 3 % 5} {shelf * -21})">
      <path fill="#b5484d" d="M-14 16V1h6v15zM10 16V2h5v14z"/>
      <path fill="#4f86b5" d="M-8 16V3h5v13zM15 16V0h7v16z"/>
      <path fill="#d9b44a" d="M-3 16V0h6v16zM25 16L22 3l4-1 4 14z"/>
    </g>
  }
}

view Chest() {
  <path fill="#f2c14e" d="M-34 20q12-22 26 0zM12 20q12-16 24 0z"/>
  <path fill="#9a5f30" d="M-16 20V0q16-16 32 0v20z"/>
  <path fill="#f2c14e" d="M-16 1h32v4h-32zM-3 0h6v10h-6z"/>
}

view Straw() {
  <path fill="#c9a24a" d="M-28 20l4-9 6 3 6-7 8 4 8-5 8 6 8-3 4 5 5 6z"/>
}

view Pool() {
  <path fill="#3f9fb0" d="M-34 20q4-8 34-8t34 8z"/>
  <path fill="#e8d9c0" d="M27 16V6h4v10z"/>
  <path fill="#d1567a" d="M20 7q9-16 18 0z"/>
}

view Hoard() {
  <path fill="#e0a93b" d="M-46 20q14-16 28-9 18-14 36-2 16-6 28 11z"/>
  <path fill="#d1465f" d="M-36 14l4-5 4 5-4 4z"/>
  <path fill="#5fc0d8" d="M30 14l4-5 4 5-4 4z"/>
}

view Coffin() {
  <path fill="#5a4a5e" d="M-12 20l-7-38 9-14h20l9 14-7 38z"/>
  <path fill="#251d2e" d="M-8 17l-6-34 7-11h14l7 11-6 34z"/>
  <path fill="#e8d9c0" d="M24 20V8h5v12z"/>
  <path fill="#ffd97a" d="M26.5 7q-4-4 0-8 4 4 0 8z"/>
}
