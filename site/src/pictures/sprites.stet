// The residents. Each faces right, around the middle of its cell, with its feet at 20.
import ../rules/errands { Resident }

pub view Sprite(resident: Resident) {
  <g class="sprite">
    match resident {
      :troll => <Troll/>
      :slime => <Slime/>
      :dragon => <Dragon/>
      :skeleton => <Skeleton/>
      :knight => <Knight/>
      :wizard => <Wizard/>
      :pedlar => <Pedlar/>
      :jack => <Jack/>
    }
  </g>
}

view Eyes(x: Int, y: Int) {
  <path class="eyes" d="M{x} {y}v1M{x + 6} {y}v1"/>
}

view Troll() {
  <path fill="#6f93b8" d="M-11 10v10h9V10zM3 10v10h9V10z"/>
  <path fill="#7fa6cc" d="M-15 12C-21-8-12-22 2-22S21-6 16 12z"/>
  <path fill="#8a5a2e" d="M-15 7h31l-1 8-6-3-5 4-5-4-7 4-6-3z"/>
  <path fill="#6f93b8" d="M-10-6q-11 8-8 19h7q-1-8 5-13z"/>
  <path fill="#e0703a" d="M-6-20l-1-7 6 4 3-6 3 6 5-3-1 7z"/>
  <path fill="#fff6df" d="M1-2l1-6 3 6h6l2-6 2 6z"/>
  <ellipse fill="#6f93b8" cx="9" cy="-9" rx="4" ry="3"/>
  <Eyes x={5} y={-15}/>
}

view Slime() {
  <path fill="#b981e8" d="M-19 20q-2-6 2-8C-17-6-6-9-1-15C5-8 17-4 17 12q4 2 2 8z"/>
  <path fill="#ecd6ff" stroke="none" d="M-12 6q0-8 7-11-4 5-4 11z"/>
  <path fill="none" d="M3 10q4 4 8 0"/>
  <Eyes x={4} y={3}/>
}

view Dragon() {
  <path fill="#a3303a" d="M-3-2l-14-20-2 9-7 1 6 7-3 5z"/>
  <path
    fill="#dd4f45"
    d="M-27 6q7 8 13 1C-12-4-2-5 3-4v-10q3-9 12-4l11 3q2 8-4 8h-8q5 12 0 20v7H7v-4H-5v4h-7v-4Q-24 18-27 6z"
  />
  <path fill="#ffcf7a" d="M13-5q6 11 0 19H4q8-7 6-19zM5-18l-5-8 10 6z"/>
  <path class="eyes" d="M13-14v1"/>
}

view Skeleton() {
  <path class="bones" d="M0-6V9l-5 10h4M0 9l5 10h4M-6-2H6M-5 2H5M-4 6h8M-6-2l-4 10M6-2l6 8"/>
  <path fill="#f3ecd9" d="M-5-10C-13-25 16-27 10-11L8-10v4H-3z"/>
  <path fill="none" d="M1-9v3M5-9v3"/>
  <Eyes x={0} y={-15}/>
}

view Knight() {
  <path fill="#e0485a" d="M0-20q-4-9-14-3 6 1 8 6z"/>
  <path fill="#9aa6b8" d="M-7 8v12h6V8zM2 8v12h7L8 8z"/>
  <path fill="#c9d3e0" d="M-9 10l1-15H9l1 15zM-8-5v-8c0-11 17-11 17 0v8z"/>
  <path fill="none" stroke-width="2.5" d="M1-13h8"/>
  <path fill="#3f78c8" d="M3-3h14v8q-1 7-7 9-6-2-7-9z"/>
  <path fill="#ffd97a" stroke="none" d="M10 0l3 5-3 5-3-5z"/>
}

view Wizard() {
  <path fill="#8a5a2e" d="M14 20v-34h3v34z"/>
  <circle fill="#8fe8ff" cx="15.5" cy="-17" r="4"/>
  <path fill="#5b62d6" d="M-12 20l7-24H6l6 24z"/>
  <circle fill="#f2c29a" cx="1" cy="-7" r="7"/>
  <path fill="#ffffff" d="M-5-5q7 2 13 0 1 10-5 16-7-6-8-16z"/>
  <path fill="#5b62d6" d="M-12-10l6-3-3-15L8-13l5 2z"/>
  <Eyes x={0} y={-8}/>
}

view Pedlar() {
  <path fill="#a9793f" d="M-19-5h13v18h-13z"/>
  <path fill="#f3e4c4" d="M-7-8q-4 16-1 28h6l2-4 2 4h7q2-14-1-28z"/>
  <path fill="#e0485a" d="M-17-7c0-21 35-21 35 0z"/>
  <path
    fill="#fff6df"
    stroke="none"
    d="M-10-12a3 3 0 1 1 0 .1zM2-17a3 3 0 1 1 0 .1zM9-11a2 2 0 1 1 0 .1z"
  />
  <Eyes x={0} y={-2}/>
}

view Jack() {
  <path fill="#6b4a2e" d="M-6 10v10h5V10zM2 10v10h6L7 10z"/>
  <path fill="#e8b23f" d="M-8 12l2-14H7l2 14z"/>
  <circle fill="#f2c29a" cx="1" cy="-8" r="7.5"/>
  <path fill="#ffffff" d="M-3-16l-9-9 3 11z"/>
  <path fill="#d1465f" d="M-8-9q1-14 12-10l8 7z"/>
  <Eyes x={0} y={-8}/>
}
